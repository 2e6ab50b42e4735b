// Which lessons a planner has in view, given their sector.
import ../share/sectors { Sector }
import ./state { State }

pub spec fn is_in_view(db: State, lesson_id: Str, chosen: Sector?) -> Bool {
  filed = db.lessons.row(lesson_id)?.statement.sector else return false
  chosen is none or chosen == filed or filed is :multisector or any id: Text {
    db.citations.row(id) is some(citation)
      and citation.lesson_id == lesson_id
      and db.projects.row(citation.project_id)?.facts.sector == chosen
  }
}

pub fn lesson_ids(db: State, chosen: Sector?) -> List<Text> {
  claim every id: Text { result.has(id) == is_in_view(db, id, chosen) }

  db.lessons.all().keys().filter(id => has(db, id, chosen))
}

pub fn has(db: State, lesson_id: Str, chosen: Sector?) -> Bool {
  claim result == is_in_view(db, lesson_id, chosen)

  filed = db.lessons.get(lesson_id)?.statement.sector else return false
  sector = chosen else return true
  if filed == sector or filed is :multisector { return true }
  citations = db.citations.all_with_key(it => it.lesson, lesson_id).values()
  citations.any(it => db.projects.get(it.project_id)?.facts.sector == sector)
}
