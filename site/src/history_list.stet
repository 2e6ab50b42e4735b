// A lesson's history.
import widgets/relative_time { RelativeTime }
import ../../src/history { Event }
import ../../src/rows { Deed, Finding, Stance }
import ./limit_words { limit_label }

pub view HistoryList(events: [Event]) {
  <ol class="list history">
    for entry in events {
      <li>
        <div><b>{entry.actor}</b>" "<DeedText deed={entry.deed}/></div>
        <RelativeTime class="muted" at={entry.at} is_past={true}/>
      </li>
    }
  </ol>
}

view DeedText(deed: Deed) {
  match deed {
    :wrote => "wrote the lesson."
    :reworded(was) => "reworded the claim, which was “{was}”."
    :changed_reasoning(was) => if was.is_blank() {
      "changed the reasoning, which was blank."
    } else {
      "changed the reasoning. " <small class="reasoning">"It was: “{was}”"</small>
    }
    :changed_sector(was) => "changed the sector, which was {was.label}."
    :cited(project, stance) => "cited {project} as {side_name(stance)}."
    :revised(project, was) => {
      "revised their citation of {project}. " <Earlier finding={was}/>
    }
    :withdrew(project, was) => {
      "withdrew their citation of {project}. " <Earlier finding={was}/>
    }
    :corrected(project, gained, lost) => {
      "corrected {project}."
      if not gained.is_empty() { <small>" Ticked: {gained.join(", ")}."</small> }
      if not lost.is_empty() { <small>" Unticked: {lost.join(", ")}."</small> }
    }
    :limited(name) => "added the limit “{name}”."
    :lifted(name) => "lifted the limit “{name}”."
    :excluded(name) => "added the limit “{limit_label(:exclusion, name)}”."
    :lifted_exclusion(name) => "lifted the limit “{limit_label(:exclusion, name)}”."
    :retired(name) => "retired the circumstance “{name}”."
    :brought_back(name) => "brought back the circumstance “{name}”."
  }
}

view Earlier(finding: Finding) {
  <small>"It was {side_name(finding.stance)}: “{finding.note}”"</small>
}

table side_name(stance: Stance) -> Str {
  :supports    => "supporting"
  :contradicts => "contrary"
}
