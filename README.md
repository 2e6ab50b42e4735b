# Lessons and Their Limits

A development bank's book of lessons. Evaluators record finished projects with their circumstances, and cite them for or against a lesson. The app finds the single circumstances that divide the two sides, and an editor can make one a limit on the lesson, or a warning sign an exclusion. An editor can also tick a circumstance on many projects in one save. Planners tick their own circumstances and may choose a sector. They see which lessons are risks to their plan, and how the others fared in projects like theirs. On a saved plan they answer each risk, and print a risk sheet. NOTES.md says who may do what.

## Starting it
    ADMIN_EMAIL=you@example.com ADMIN_PASSWORD=… stet run --watch

Open http://127.0.0.1:8081 and sign in. Start the list under Circumstances, and invite evaluators and editors under People. `stet run` prints the mail that it would send, and needs Node 22.15 or later. The server also starts with no settings, but then has no admin, so everyone is a planner. Any admin can demote or disable another.

## What's proved
`stet prove` shows these for calls that don't panic. It takes the store's own code on trust, and the library that says who is signed in. Every proof stops at the server's reply.

**What a reader is sent**
- **A circumstance that isn't retired is called a clean divider exactly when** every supporting project has it and no contrary project does, with at least one of each. It's called a warning sign exactly when the reverse is true. That holds under its own name, on a lesson's page and in the book's contents. There and in a planner's advice, each of the lesson's limits is sent with its kind, and is in doubt exactly when it isn't a clean divider, or for an exclusion a warning sign.
- The contents and a planner's advice are sent a clean divider as unchecked exactly when it was added, reworded or brought back after some contrary project was last saved. The same goes for a warning sign and the supporting projects.
- **No citation is left out, whatever the limits and whoever is reading.** A lesson's page has each citation word for word, under its own project and on its own side, and no other. A project's page has each citation of it. The contents have every lesson, and count each cited project once on a side.
- **A planner is sent every risk to their plan, and nothing else as one, however alike they ask projects to be.** That covers which lessons their sector has in view, and holds for a risk sheet too. Each risk has each of its reasons once, marked as a limit exactly when it breaks one, every contrary project with its notes, and the id of each supporting project once.
- The other lessons that they're sent are just those in view that cite a matching project. On each side of any lesson they get just the projects that match, with all of their citations there, and the right count of the others. Their plan is outside a lesson's limits exactly when it lacks an ordinary one or ticks an exclusion.
- Saved plans and answers make no difference to the queries listed in src/privacy.stet, or to their refusals. That's every query about the book. The list of plans has all of the caller's own and no other, and no code looks inside someone else's plan or answer.
- **A plan opens without just those ticks whose name or meaning differs from the words that it kept,** and each of them is sent with its old and present words. It keeps its sector. Only its owner can open it, or its risk sheet.
- **An answer is sent as current exactly while its lesson is a risk to the plan as it opens, with the *basis* that the answer was saved on.** A basis is the claim, a digest of the reasons and a digest of the contrary citations. That a digest changes just when those do is only tested. A plan's owner is sent each of its answers word for word, with the claim as it was, and as no longer a risk exactly when it isn't one.
- For the list of plans, the server finds just each plan's risks, and takes none as answered unless its answer is current. The two counts that it sends are only tested.
- "Tick projects" is sent every project, ticked exactly when it has the circumstance.

**What any call to the server can change.** These are also checked at run time, on every change.
- **A lesson's author can't remove or alter contrary evidence that someone else entered,** whatever their role. That covers the citation, the project that it cites, rewording, retiring or deleting any circumstance that's in use, and rewording the claim or deleting the lesson. People are told apart by their accounts (see Limits).
- Only an editor adds or lifts a limit. It's added in their own name, and is then a clean divider, or for an exclusion a warning sign. While it stands, nobody else can reword the claim. **A lesson's author never lifts someone else's limit on it.**
- Only an editor changes the list of circumstances, and one that's in use isn't reworded or deleted. A planner can't write a project, a lesson or a citation. Only its author changes a lesson or a citation, and only its recorder or an editor a project. Only an admin sets someone else's name.
- No account is newly given a name that counts as the same as another account's. Which names count as the same is only tested.
- A project's circumstances are on the list, it never gains a retired one, and its year isn't in the future. A citation's project and lesson are in the book. So is a limit's lesson, and its circumstance is on the list and isn't retired.
- Writing a lesson, and each change to its claim, reasoning, sector, citations or limits, is recorded in its history, with who did it, when, and what the claim, reasoning, sector or citation was before. So is correcting a cited project, and retiring or bringing back one of its circumstances. Nothing there is changed or removed while the lesson exists.
- Only its owner saves or deletes a plan or an answer. No answer outlives its plan.

These proofs are about the changes that this build makes. In rows that another build saved, only the references and that no limit is retired are checked, when the server starts.

**What a save from "Tick projects" does**
- **It changes only that one circumstance, and only on the projects whose boxes were sent.** Each of those ends up as asked, and one that already was isn't touched. Nothing else changes but the history, not even when a project was last saved. That the page sends just the boxes that the editor changed is only tested.
- **Each change is in the history of every lesson that cites the project,** as a correction by that editor which lists just that tick.

**What's accepted**
- An evaluator can cite any project on any lesson, unless they already have, or the claim or the project isn't as their page sent it. **In those cases it's refused.** That covers the project's details, its ticks, and their names and meanings. A citation is only revised against such a project too.
- An editor can lift any limit, unless it has changed since they read it, or it's someone else's on their own lesson.
- An editor can make any clean divider a limit, and any warning sign an exclusion, unless it's already a limit of either kind, it's retired, or the claim has changed since they read it.
- An editor's boxes are saved, unless the circumstance is retired, deleted or not in the words that their page sent, one of the projects has been deleted, or one that would change is cited against them by someone else. In those cases it's refused, as it is for anyone but an editor.
- An answer is refused unless its risk has the basis that the page sent, and is saved with that basis. That it's otherwise accepted is only tested.

## What's only tested
Everything else, including:
- All of the page, including that it sends the claim, the project or the risk that it showed, and stops one press after a change. Also that it shows answers only with their plan's ticks and sector, and how the sheet prints.
- The rest of each reply: its order, a lesson's words and its history, people's names, the details on a project's page, which limits a reader is offered to lift, the marks in the side-by-side table, near misses, disputed marks, a sheet's notice of rewording, and which projects a lesson's page names as unchecked.
- Which ticks a correction from a project's form lists in the history, and that no change records anything extra there.
- The number of projects that a save from "Tick projects" says it changed, the details beside each box, and which boxes are locked.
- That no run of an author's changes hides a divider, since the proofs take one change at a time. Also that an admin can't rename someone who has cited a project.
- That lookalike names are refused, and that a project is saved only against the list that was on its form.
- That a plan is saved with its sector, and with the words that its planner saw.
- That people can do the other things that they're allowed to.
- That visitors see nothing, that only admins see email addresses, and that no mutation gives away what's in a plan, or is refused to someone else because of an answer.

The tests include races, lost replies, crashes and restarts, and break each rule on saved data on purpose. test/large_book.py checks 1,000 projects, 200 lessons and 50 answered plans on the built server. test/many_ticks.py ticks 1,000 projects in one save. test/earlier_book.py and test/limited_book.py open books that earlier builds saved. Those four need Python 3, and the tests of printing and of the "Tick projects" screen need Chromium.

    stet prove --thorough
    stet test --thorough --scripts

## Limits
- **Admins may write lessons, and are trusted not to abuse disabling or second accounts.** One could disable a critic, or correct a contrary project, retire a circumstance or lift a limit from a second account. The history would show that under the second account's name. They still couldn't touch the critic's citation.
- **Names that mix alphabets count as different names.** Rural with a Cyrillic а can be listed beside Rural, and the same goes for people, projects and plans.

## Reading the code
Start with src/rows.stet for the data, src/state.stet, src/rules.stet and src/recording.stet for its rules, and src/dividers.stet for the search. src/risks.stet says what a risk is, and src/basis.stet what an answer rests on. src/access.stet says who may do what. Most other files in src/ export what the screens in site/src/ call. After changing a saved type, run `stet accept`.

The page uses Stet's look, data tables, dialogs, tabs, menus, tooltips, toasts and searchable select. It leaves three parts that might have fitted:
- MultiSelect, since an unticked circumstance means that a project lacked it, so an evaluator has to see every one.
- diff_view, since the history only quotes a sentence or two.
- shortcuts, since nothing here is done often enough to need a key.

## Putting it online
Stet's pages are experimental.

For a hosting service, run `stet release --verify --target x86_64-linux-gnu` and then `stet deploy docker`, which adds a Dockerfile and out/backup. Ship everything in out/, and give it these settings. `stet doc DEPLOY BACKUPS` has the rest.
- HOST=0.0.0.0 serves other machines, and PORT is 8080 by default. HOSTS lists the names that people call it by, separated by commas, such as notes.example.com or a router's nas.lan or nas.fritz.box. The server refuses any other, apart from an address or a local name such as localhost.
- STET_BEHIND_PROXY=https says that a proxy in front of it handles TLS. With no proxy, as on a local network, set it to `none`. Passwords and cookies then travel unencrypted.
- DATA is the folder that it saves in, which has to be on a disk that lasts. After the first start, set DATA_THERE=1, so that it won't start empty if that disk is missing. Back it up with `out/backup --from FOLDER --to NEW_FOLDER`, and never with cp.
- ADMIN_EMAIL and ADMIN_PASSWORD add an admin. Use an address that's yours, since its mail can reset the password. If no admin can sign in, a new address adds another.
- SMTP is the mail relay's HOST:PORT, and SMTP_LOGIN is user:password@HOST if it needs a login. MAIL_FROM is the sender's address, and SITE_URL is where a mail's links lead.
