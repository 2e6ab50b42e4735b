// What the server saves. Rows are held in memory, and each change is synced to a log on disk before
// the reply is sent.
import server/members
import server/private_rows { Private }
import server/saved_state
import server/store { InMemory, Table }
import ./lists { distinct }
import ../share/names { look_of }
import ./recording
import ./roles { Role }
import ./rows
import ./rules

pub type State {
  // By user id. Other people are shown these, and not email addresses.
  pub names: Table<Text, rows.UserName, InMemory, rows.NameIndexes> = Table(),
  pub circumstances: Table<Text, rows.Circumstance, InMemory, rows.CircumstanceIndexes> = Table(),
  pub projects: Table<Text, rows.Project, InMemory, rows.ProjectIndexes> = Table(),
  pub lessons: Table<Text, rows.Lesson> = Table(),
  pub citations: Table<Text, rows.Citation, InMemory, rows.CitationIndexes> = Table(),
  pub limits: Table<(Text, Text), rows.Limit, InMemory, rows.LimitIndexes> = Table(),
  pub history: Table<(Text, Text), rows.Event> = Table(),
  pub plans: Table<(Text, Text), Private<rows.Plan>> = Table(),
  pub answers: Table<(Text, Text, Text), Private<rows.Answer>> = Table(),
}

pub State is store.Tables

pub const database = saved_state.Database<State>.new()

// Users sign in with an email address that they've shown is theirs. Their session is in a cookie.
pub const store_options: saved_state.Options = saved_state.Options {
  members: members.Options {
    token_transport: :cookie,
    names: :confirmed_emails,
    top_role: Role.admin.rank(),  // This lets one admin remove another who has left.
  },
}

pub State is saved_state.Stored {
  keeps_members = true
  keeps_jobs = true
  staff_role = Role.admin.rank()  // Only an admin can call an export that takes `Staff`.

  // This runs after every change, whatever made it. If a rule is broken, nothing is saved. Each
  // `proved require` has `stet prove` show that no mutation can break that rule.
  fn rules(before: State, after: State, edit tx: saved_state.Tx) {
    // A new table won't compile until it's listed here, as a reminder to give it rules.
    State {
      names: _,
      circumstances: _,
      projects: _,
      lessons: _,
      citations: _,
      limits: _,
      history: _,
      plans: _,
      answers: _,
    } = after

    kept_names = tx.keeps_rule(
      "only an admin sets someone else's name",
      rules.names_are_own(before, after, tx),
    )
    proved require kept_names

    kept_apart = tx.keeps_rule(
      "no account is given another person's name",
      rules.new_names_are_free(before, after),
    )
    proved require kept_apart

    kept_plain = tx.keeps_rule(
      "no new or changed name has a character that could disguise it",
      rules.new_names_are_plain(before, after),
    )
    proved require kept_plain

    kept_list = tx.keeps_rule(
      "only an editor changes the list of circumstances",
      rules.list_is_kept_by_editors(before, after, tx),
    )
    proved require kept_list

    kept_wording = tx.keeps_rule(
      "a circumstance that's in use isn't reworded or deleted",
      rules.used_circumstances_are_fixed(before, after),
    )
    proved require kept_wording

    kept_dates = tx.keeps_rule(
      "a circumstance is dated just when it's added, given new words or brought back",
      rules.circumstances_are_dated(before, after, tx),
    )
    proved require kept_dates

    kept_recorder = tx.keeps_rule(
      "a project stays in the name of whoever recorded it",
      rules.projects_keep_recorder(before, after, tx),
    )
    proved require kept_recorder

    kept_projects = tx.keeps_rule(
      "only its evaluator or an editor changes a project",
      rules.projects_are_own_or_edited(before, after, tx),
    )
    proved require kept_projects

    kept_finished = tx.keeps_rule(
      "a project didn't finish in the future",
      rules.projects_have_finished(before, after, tx),
    )
    proved require kept_finished

    kept_ticks = tx.keeps_rule(
      "a project doesn't gain a retired circumstance",
      rules.new_ticks_are_offered(before, after),
    )
    proved require kept_ticks

    kept_lessons = tx.keeps_rule(
      "only an evaluator writes a lesson, and only they change it",
      rules.lessons_are_own(before, after, tx),
    )
    proved require kept_lessons

    kept_contrary = tx.keeps_rule(
      "an author never alters someone else's contrary evidence",
      rules.contrary_evidence_stands(before, after, tx),
    )
    proved require kept_contrary

    kept_citations = tx.keeps_rule(
      "only an evaluator enters a citation, and only they change it",
      rules.citations_are_own(before, after, tx),
    )
    proved require kept_citations

    kept_claims = tx.keeps_rule(
      "a lesson that others have cited isn't reworded or deleted",
      rules.cited_claims_are_fixed(before, after),
    )
    proved require kept_claims

    kept_limits = tx.keeps_rule(
      "only an editor adds or lifts a limit, in their own name",
      rules.limits_are_set_by_editors(before, after, tx),
    )
    proved require kept_limits

    kept_others_limits = tx.keeps_rule(
      "an author never lifts someone else's limit on their lesson",
      rules.others_limits_stand(before, after, tx),
    )
    proved require kept_others_limits

    kept_borne_out = tx.keeps_rule(
      "a limit is a clean divider when it's added, or if it's an exclusion a warning sign",
      rules.new_limits_are_borne_out(before, after),
    )
    proved require kept_borne_out

    kept_limited = tx.keeps_rule(
      "a claim isn't reworded under someone else's limit",
      rules.limited_claims_are_fixed(before, after, tx),
    )
    proved require kept_limited

    kept_history = tx.keeps_rule(
      "a lesson's history is only added to, in one's own name",
      rules.history_only_grows(before, after, tx),
    )
    proved require kept_history

    recorded_statements = tx.keeps_rule(
      "each change to a claim, its reasoning or its sector is recorded in the history",
      recording.statements_are_recorded(before, after, tx),
    )
    proved require recorded_statements

    recorded_citations = tx.keeps_rule(
      "each change to a citation is recorded in the history",
      recording.citations_are_recorded(before, after, tx),
    )
    proved require recorded_citations

    recorded_limits = tx.keeps_rule(
      "each change to a limit is recorded in the history",
      recording.limits_are_recorded(before, after, tx),
    )
    proved require recorded_limits

    recorded_corrections = tx.keeps_rule(
      "correcting a cited project is recorded in the history",
      recording.corrections_are_recorded(before, after, tx),
    )
    proved require recorded_corrections

    recorded_retirements = tx.keeps_rule(
      "retiring or bringing back a cited project's circumstance is recorded in the history",
      recording.retirements_are_recorded(before, after, tx),
    )
    proved require recorded_retirements

    kept_plans = tx.keeps_rule(
      "only its owner saves or deletes a plan",
      rules.plans_are_own(before, after, tx),
    )
    proved require kept_plans

    kept_answers = tx.keeps_rule(
      "only its owner saves or removes an answer",
      rules.answers_are_own(before, after, tx),
    )
    proved require kept_answers

    // The invariants below look only at the rows that changed. This covers all the rows.
    if not tx.skips_proof {
      proved require if before.is_valid() { after.is_valid() }
    }
  }

  // This does too, and a new release also tests it on the rows that it starts with.
  fn invariants(before: State, after: State, edit checks: saved_state.Checks) {
    kept_listed = checks.keeps_rule(
      "a project's circumstances are on the list",
      rules.projects_use_the_list(before, after),
    )
    proved require kept_listed

    kept_cited = checks.keeps_rule(
      "a citation's lesson and project are in the book",
      rules.citations_refer_to_the_book(before, after),
    )
    proved require kept_cited

    kept_limited_lessons = checks.keeps_rule(
      "a limit's lesson is in the book",
      rules.limits_refer_to_the_book(before, after),
    )
    proved require kept_limited_lessons

    kept_offered = checks.keeps_rule(
      "a limit's circumstance is on the list, and isn't retired",
      rules.limits_are_offered(before, after),
    )
    proved require kept_offered

    kept_answered_plans =
      checks.keeps_rule("an answer's plan is saved", rules.answers_refer_to_plans(before, after))
    proved require kept_answered_plans
  }
}

// ## What's true of all the rows

pub spec fn State.is_valid(self) -> Bool {
  @has_valid_projects() and @has_valid_citations() and @has_valid_limits()
}

spec fn State.has_valid_projects(self) -> Bool {
  every id: Text {
    if @projects.row(id) is some(project) {
      every ticked in project.facts.circumstance_ids { @circumstances.row(ticked) is not none }
    }
  }
}

spec fn State.has_valid_citations(self) -> Bool {
  every id: Text {
    if @citations.row(id) is some(citation) {
      @lessons.row(citation.lesson_id) is not none
        and @projects.row(citation.project_id) is not none
    }
  }
}

spec fn State.has_valid_limits(self) -> Bool {
  every key: (Text, Text) {
    if @limits.row(key) is not none {
      @lessons.row(key.0) is not none and @circumstances.row(key.1)?.is_retired == false
    }
  }
}

pub proof fn new_state_is_valid() { claim State {}.is_valid() }

// ## Questions that both the rules and the mutations ask

pub fn State.count_projects_with(self, circumstance_id: Str) -> Int {
  @projects.count_by(it => it.circumstance, circumstance_id)
}

pub fn State.is_a_limit(self, circumstance_id: Str) -> Bool {
  @limits.count_by(it => it.circumstance, circumstance_id) > 0
}

// A mistake in any of the rest would weaken a rule and its mutations alike. So each claims
// its answer in terms of all the rows, without an index.

// Whether anyone but this user has a name that looks like this one.
pub fn State.is_name_taken(self, name: Str, user_id: Str) -> Bool {
  claim result == any id: Text {
    id != user_id and @names.row(id) is some(other) and look_of(other) == look_of(name)
  }

  @names.all_with_key(it => it.look, look_of(name)).keys().any(id => id != user_id)
}

pub fn State.is_in_use(self, circumstance_id: Str) -> Bool {
  spec is_ticked = any id: Text {
    @projects.row(id) is some(project) and project.facts.circumstance_ids.has(circumstance_id)
  }

  spec is_limit = any lesson_id: Text { @limits.row((lesson_id, circumstance_id)) is not none }
  claim result == (is_ticked or is_limit)

  @count_projects_with(circumstance_id) > 0 or @is_a_limit(circumstance_id)
}

pub fn State.projects_with(self, circumstance_id: Str) -> List<Text> {
  claim every id: Text {
    result.has(id)
      == (@projects.row(id) is some(project)
        and project.facts.circumstance_ids.has(circumstance_id))
  }

  @projects.all_with_key(it => it.circumstance, circumstance_id).keys()
}

pub fn State.lessons_citing(self, project_ids: [Text]) -> List<Text> {
  claim every id: Text {
    if @citations.row(id) is some(citation) and project_ids.has(citation.project_id) {
      result.has(citation.lesson_id)
    }
  }

  claim every lesson_id in result { @cites_one_of(lesson_id, project_ids) }

  var lesson_ids = List<Text>()
  for done, project_id in project_ids {
    invariant every id: Text {
      if @citations.row(id) is some(citation) and project_ids[..done].has(citation.project_id) {
        lesson_ids.has(citation.lesson_id)
      }
    }

    invariant every lesson_id in lesson_ids { @cites_one_of(lesson_id, project_ids) }

    lesson_ids.append(@lessons_citing_one(project_id))
  }

  distinct(lesson_ids)
}

spec fn State.cites_one_of(self, lesson_id: Str, project_ids: [Text]) -> Bool {
  any id: Text {
    @citations.row(id) is some(citation)
      and citation.lesson_id == lesson_id
      and project_ids.has(citation.project_id)
  }
}

fn State.lessons_citing_one(self, project_id: Str) -> List<Text> {
  claim every id: Text {
    if @citations.row(id) is some(citation) and citation.project_id == project_id {
      result.has(citation.lesson_id)
    }
  }

  @citations.all_with_key(it => it.project, project_id).values().map(it => it.lesson_id)
}

pub fn State.is_cited_by_others(self, lesson_id: Str, author_id: Str) -> Bool {
  claim result == any id: Text {
    @citations.row(id) is some(citation)
      and citation.lesson_id == lesson_id
      and citation.citer_id != author_id
  }

  @citations.all_with_key(it => it.lesson, lesson_id).values().any(it => it.citer_id != author_id)
}

pub fn State.is_limited_by_others(self, lesson_id: Str, author_id: Str) -> Bool {
  claim result == any circumstance_id: Text {
    @limits.row((lesson_id, circumstance_id)) is some(limit) and limit.editor_id != author_id
  }

  @limits_on(lesson_id).any(((_, limit)) => limit.editor_id != author_id)
}

// Each limit comes with its circumstance's id.
pub fn State.limits_on(self, lesson_id: Str) -> List<(Text, rows.Limit)> {
  claim every entry in result { @limits.row((lesson_id, entry.0)) == entry.1 }
  claim every id: Text {
    if @limits.row((lesson_id, id)) is some(limit) { result.has((id, limit)) }
  }

  @limits.all().under(lesson_id).to_list().map(((key, limit)) => (key.1, limit))
}

// Whether someone else has cited this project as contradicting one of this author's lessons.
pub fn State.is_cited_against(self, project_id: Str, author_id: Str) -> Bool {
  claim result == any id: Text {
    @citations.row(id) is some(citation)
      and citation.project_id == project_id
      and citation.finding.stance is :contradicts
      and citation.citer_id != author_id
      and @lessons.row(citation.lesson_id)?.author_id == author_id
  }

  @citations
    .all_with_key(it => it.project, project_id)
    .values()
    .any(it => @is_against(it, author_id))
}

// Whether someone else has cited any project as contradicting one of this author's lessons.
pub fn State.is_contradicted(self, author_id: Str) -> Bool {
  claim result == any id: Text {
    @citations.row(id) is some(citation)
      and citation.finding.stance is :contradicts
      and citation.citer_id != author_id
      and @lessons.row(citation.lesson_id)?.author_id == author_id
  }

  @citations.all().values().any(citation => @is_against(citation, author_id))
}

fn State.is_against(self, citation: rows.Citation, author_id: Str) -> Bool {
  citation.finding.stance is :contradicts
    and citation.citer_id != author_id
    and @lessons.get(citation.lesson_id)?.author_id == author_id
}
