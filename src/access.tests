import calls { Seen }
import server/access_test { Customer }
import server/scenarios { TestClient, anonymous }
import server/two_worlds
import ../share/wordings { Definition, Wording }
import ./answers
import ./book
import ./circumstances { Circumstance }
import ./main { play }
import ./people
import ./plans
import ./ticking
import ./helpers/accounts { invited, joined, signed_in }
import ./helpers/actions {
  add_circumstance, add_limit, answer_risk, change_stance, cite_project, delete_circumstance,
  delete_lesson, delete_project, lift_first_limit, look_at_risk, new_answer, record_project,
  reword_circumstance, reword_lesson, set_circumstances, ticks, withdraw_citation, write_lesson,
}

// This finds each export by itself, and fails if a user can see or change what's another's, or use
// what their role may not. The book is everyone's to read, and editors change other people's
// projects, so those routes are listed as shared. Plans, answers, and changes to a citation,
// aren't.
test "each route keeps users apart" with scenarios {
  set_time_limit(5m)
  access_test.run(play_with_list, set_up_users, [
    :shared("/_calls/account/join"),
    :shared("/_calls/reset/*"),
    :shared("/_calls/book/contents"),
    :shared("/_calls/circumstances/*"),
    :shared("/_calls/citations/cite"),
    :shared("/_calls/lessons/*"),
    :shared("/_calls/limits/*"),
    :shared("/_calls/planning/briefing"),
    :shared("/_calls/projects/*"),
    :shared("/_calls/ticking/*"),
  ])
}

// A project is sent with the list of circumstances, and both users have to send the same one.
fn play_with_list(scene: fn()) {
  play(() => {
    _ = write_risk(signed_in("admin"))
    scene()
  })
}

// Returns the id of a lesson that has Rural as an exclusion.
fn write_risk(editor: TestClient) -> Text {
  (rural, tolls) = (add_circumstance(editor, "Rural"), write_lesson(editor, "Tolls pay"))
  cited = [
    cite_project(editor, tolls, record_project(editor, "Bridge"), :supports),
    cite_project(editor, tolls, record_project(editor, "Ferry", [rural]), :contradicts),
  ]
  add_limit(editor, tolls, rural, kind: :exclusion)
  for citation in cited { withdraw_citation(editor, citation) }
  tolls
}

fn save_rural_plan(planner: TestClient, name: Str) -> Text {
  id = planner.send(Server.circumstances.list()).last()?.id else panic("Rural is listed")
  planner.send(
    Server.plans.save(ticks([Definition { id, name: "Rural", meaning: "" }]), none, name)
  )
}

// The test above lets a `:shared` route send anything. The next two play a scene twice, changing
// only a secret, and fail if any route then sends an outsider something different.
test "only an admin can tell what a member's email address is" with scenarios {
  set_time_limit(5m)
  two_worlds.run(play, worlds => {
    (admin, (bo, _)) = (signed_in("admin"), invited("bo", :editor))
    _ = worlds.secretly_either(
      owner: admin,
      outsiders: [bo, anonymous()],
      () => admin.post_call(Server.people.invite("Ann", "ann@example.com", :planner)),
      () => admin.post_call(Server.people.invite("Ann", "amy@example.com", :planner)),
    )
    bo.send(Server.circumstances.add_suggested())

    // A project is sent with the whole list, and varying every field of a long one is too much.
    for spare in bo.send(Server.circumstances.list())[3..] { delete_circumstance(bo, spare.id) }

    _ = write_risk(bo)
    do_planners_work(bo, "bo")
    do_editors_work(bo, "bo")
  })
}

test "nobody else can tell what's in a planner's saved plan" with scenarios {
  set_time_limit(5m)
  two_worlds.run(play, worlds => {
    (pat, admin) = (joined("pat"), signed_in("admin"))
    rural = Definition { id: add_circumstance(admin, "Rural"), name: "Rural", meaning: "" }
    _ = worlds.secretly_either(
      owner: pat,
      outsiders: [admin, anonymous()],
      () => pat.post_call(Server.plans.save(ticks([rural]), none, "Northern wells")),
      () => pat.post_call(Server.plans.save(ticks([]), none, "Southern roads")),
    )
    do_editors_work(admin, "admin")
  })
}

test "nobody else can tell that a risk has been answered, even by deleting its lesson"
    with scenarios {
  set_time_limit(20m)
  two_worlds.run(play, worlds => {
    (pat, admin) = (joined("pat"), signed_in("admin"))
    tolls = write_risk(admin)
    plan = save_rural_plan(pat, "Northern wells")
    answering = Server.answers.save(look_at_risk(pat, plan, tolls), plan, tolls, new_answer("Yes."))
    _ = worlds.secretly(owner: pat, outsiders: [admin, anonymous()], () => pat.post_call(answering))
    _ = admin.post_call(Server.answers.on_plan(plan))
    _ = admin.post_call(Server.answers.sheet(plan))
    _ = admin.post_call(answering)
    _ = admin.post_call(Server.answers.remove(Seen.of("Yes."), plan, tolls))
    do_planners_work(admin, "admin")
    do_editors_work(admin, "admin")
    lift_first_limit(admin, tolls)
    reword_lesson(admin, tolls, "Tolls don't pay")
    delete_lesson(admin, tolls)
  })
}

// What a planner may use follows `except`, so that a route that's added later is refused too.
const not_for_planners = """
  /_calls/circumstances/* /_calls/citations/* /_calls/lessons/* /_calls/limits/* /_calls/projects/*
  /_calls/ticking/*
  except /_calls/circumstances/list /_calls/circumstances/usage
  /_calls/projects/list /_calls/projects/one /_calls/projects/profile /_calls/lessons/one
  """

const not_for_evaluators = """
  /_calls/circumstances/* /_calls/limits/* /_calls/ticking/*
  except /_calls/circumstances/list /_calls/circumstances/usage
  """

// This is called for each of two users, on one server. If the test can't make an export work, it
// prints a line to add here, and a release waits for that.
fn set_up_users(name: Str) -> Customer {
  (user, signed_out, admin) = (joined(name), joined("old-{name}"), signed_in("admin"))
  expect signed_out.post("/_calls/sign_out", "").status() == 204
  (leaver, leaver_id) = invited("left-{name}", :editor)
  (editor, _) = invited("editor-{name}", :editor)
  do_editors_work(editor, name)
  do_planners_work(user, name)
  Customer {
    people: [editor, copy user],
    staff: [copy admin],
    staff_only: ["/_calls/people/*"],
    refused: [
      (signed_out, "/_calls/account/me"),
      (user, not_for_planners),
      (invited("evaluator-{name}", :evaluator).0, not_for_evaluators),
    ],
    leavers: [(leaver, admin.new_call(Server.people.set_disabled(leaver_id, true)))],
  }
}

// These are the calls whose arguments the tests above can't find by themselves.
fn do_planners_work(planner: TestClient, name: Str) {
  plan = save_rural_plan(planner, "{name}'s plan")
  tolls = planner.send(Server.book.contents()).last()?.lesson.id else panic("it's written first")
  answer_risk(planner, plan, tolls, "{name}'s answer")
  planner.send(Server.answers.remove(Seen.of("{name}'s answer"), plan, tolls))
  answer_risk(planner, plan, tolls, "{name}'s answer")
  _ = planner.send(Server.answers.on_plan(plan))
  _ = planner.send(Server.answers.sheet(plan))
}

fn do_editors_work(editor: TestClient, name: Str) {
  mistake = add_circumstance(editor, "A way of {name}'s")
  reword_circumstance(editor, mistake, it => Wording { ..it, name: "A mistake of {name}'s" })
  delete_circumstance(editor, mistake)
  Circumstance { id: circumstance, wording, .. } = copy editor.send(Server.circumstances.list())[0]
  project = record_project(editor, "{name}'s wells")
  set_circumstances(editor, project, [circumstance])
  delete_project(editor, record_project(editor, "{name}'s dam"))
  lesson = write_lesson(editor, "{name}'s lesson")
  reword_lesson(editor, lesson, "{name}'s better lesson")
  delete_lesson(editor, write_lesson(editor, "{name}'s mistake"))

  // The pumps never change, so that these calls still work when the test sends them again.
  pumps = record_project(editor, "{name}'s pumps")
  withdraw_citation(editor, cite_project(editor, lesson, pumps, :contradicts))
  change_stance(editor, cite_project(editor, lesson, pumps, :supports), pumps, :contradicts)
  _ = cite_project(editor, lesson, project, :supports)
  add_limit(editor, lesson, circumstance)
  lift_first_limit(editor, lesson)
  shown = wording.definition(circumstance)
  _ = editor.send(Server.ticking.save(Seen.of(shown), Map.of([project, pumps], it => (it, false))))

  // Otherwise the test finds the other user's citation in a briefing, and takes it for this one's.
  set_circumstances(editor, project, [])
}
