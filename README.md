# Lessons and Their Limits

A development bank's book of lessons. Evaluators record finished projects with their circumstances, and cite them for or against a lesson. The app finds the single circumstances that divide the two sides, and an editor can make one a limit on the lesson. Planners tick their own circumstances, and see how each lesson fared in projects like theirs. NOTES.md says who may do what.

## Starting it
    ADMIN_EMAIL=you@example.com ADMIN_PASSWORD=… stet run --watch

Open http://127.0.0.1:8081 and sign in. Start the list under Circumstances, and invite evaluators and editors under People. `stet run` prints the mail that it would send, and needs Node 22.15 or later. The server also starts with no settings, but then has no admin, so everyone is a planner. Any admin can demote or disable another.

## What's proved
`stet prove` shows these, taking the store's own code on trust.
- **A circumstance that isn't retired is judged a clean divider exactly when** every supporting project has it and no contrary project does, with at least one of each. Carrying that verdict to the screens is only tested.
- **A lesson's author can't remove or alter contrary evidence that someone else entered,** by any call to the server, whatever their role. That covers the citation, the project that it cites, the wording of that project's circumstances, and rewording the claim or deleting the lesson. People are told apart by their accounts, so an admin who makes a second one could correct the project from there. They still couldn't touch the citation.
- Only an editor adds or lifts a limit, and it's a clean divider when it's added.
- Only an editor changes the list of circumstances. A planner can't write a project, a lesson or a citation. Only its author changes a lesson or a citation, and only its recorder or an editor a project.
- A project's circumstances are on the list, and its year isn't in the future. A citation's project and lesson are in the book.
- Nothing in a lesson's history is changed or removed while the lesson exists. That each deed gets recorded there is only tested.
- Only its owner saves, deletes or looks inside a saved plan.
- Given a lesson's limits and a plan's ticks, the plan is called outside them exactly when it lacks one. Gathering the two is only tested.

The rules about changes say what can't be done. That people can do what they're allowed to is tested.

## What's only tested
Everything else: all of the page, the counts, which projects match a plan, near misses and warning signs, that a limit hides no evidence, that visitors see nothing, and that only admins see email addresses. The tests include races, lost replies, crashes and restarts. test/large_book.py checks 1,000 projects and 200 lessons on the built server, and needs Python 3.

    stet prove --thorough
    stet test --thorough --scripts

## Reading the code
Start with src/rows.stet for the data, src/state.stet and src/rules.stet for its rules, and src/dividers.stet for the search. src/access.stet says who may do what. Most other files in src/ export what the screens in site/src/ call. After changing a saved type, run `stet accept`.

The page uses Stet's look, data tables, dialogs, tabs, menus, tooltips, toasts and searchable select. It leaves three parts that might have fitted:
- MultiSelect, since an unticked circumstance means that a project lacked it, so an evaluator has to see every one.
- diff_view, since the history only quotes a sentence or two.
- shortcuts, since nothing here is done often enough to need a key.

## Putting it online
Stet's pages are experimental.

For a hosting service, run `stet release --verify --target x86_64-linux-gnu` and then `stet deploy docker`, which adds a Dockerfile and out/backup. Ship everything in out/, and give it these settings. `stet doc DEPLOY BACKUPS` has the rest.
- HOST=0.0.0.0 serves other machines, and PORT is 8080 by default. HOSTS lists the names that people call it by, separated by commas, such as notes.example.com or a router's nas.lan or nas.fritz.box. The server refuses any other, apart from an address or a local name such as localhost.
- STET_BEHIND_PROXY=https says that a proxy in front of it handles TLS. With no proxy, as on a local network, set it to `none`. Passwords and cookies then travel unencrypted.
- DATA is the folder that it saves in, which has to be on a disk that lasts. After the first start, set DATA_THERE=1, so that it won't start empty if that disk is missing. Back it up with `out/backup --from FOLDER --to NEW_FOLDER`, and never with cp.
- ADMIN_EMAIL and ADMIN_PASSWORD add an admin. Use an address that's yours, since its mail can reset the password. If no admin can sign in, a new address adds another.
- SMTP is the mail relay's HOST:PORT, and SMTP_LOGIN is user:password@HOST if it needs a login. MAIL_FROM is the sender's address, and SITE_URL is where a mail's links lead.
