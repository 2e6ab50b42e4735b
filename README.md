# Lessons and Their Limits

A development bank's book of lessons. Evaluators record finished projects with their circumstances, and cite them for or against a lesson. The app finds the single circumstances that divide the two sides, and an editor can make one a limit on the lesson, or a warning sign an exclusion. An editor can also tick a circumstance on many projects in one save. Planners tick their own circumstances and may choose a sector. They see which lessons are risks to their plan, and how the others fared in projects like theirs. On a saved plan they answer each risk, and print a risk sheet. NOTES.md says who may do what.

## Starting it
    ADMIN_EMAIL=you@example.com ADMIN_PASSWORD=… stet run --watch

Open http://127.0.0.1:8081 and sign in. Start the list under Circumstances, and invite evaluators and editors under People. `stet run` prints the mail that it would send, and needs Node 22.15 or later. The server also starts with no settings, but then has no admin, so everyone is a planner. Any admin can demote or disable another.

## What's proved
`stet prove` shows these for calls that don't panic. It takes the store's own code on trust, and the library that says who is signed in. Four gaps apply throughout:
- Every proof stops at the server's reply, so none covers the page.
- The proofs go by the role that an account has. That only an admin gives roles is only tested.
- Replies are proved against what's saved. That a form is saved as it was filled in is only tested, except where this list says so.
- Changes are proved one at a time, so several allowed ones may add up to something that one alone couldn't do (see Limits).

**What a reader is sent**
- **A circumstance that isn't retired is called a clean divider exactly when** every supporting project has it and no contrary project does, with at least one of each. It's called a warning sign exactly when the reverse is true. That holds on a lesson's page and in the book's contents.
- Those two and a planner's advice have each of a lesson's limits, with its kind. An ordinary limit is in doubt exactly when it isn't a clean divider, and an exclusion exactly when it isn't a warning sign.
- The contents and a planner's advice mark a clean divider as unchecked exactly when the circumstance has a later date than some contrary project. The same goes for a warning sign and the supporting projects. That a project's date is when its form was last saved is only tested.
- **No citation is left out, whatever the limits and whoever is reading.** A lesson's page has each citation word for word, under its own project and on its own side, and no other. A project's page has each citation of it. The contents have every lesson, and count each cited project once on a side.
- **A planner is sent every risk to their plan, and nothing else as one,** on their screen and on a risk sheet. NOTES.md says what a risk is. That depends on the plan's ticks and sector, and not on how closely projects have to match. Each risk comes with all of its reasons, which of those break a limit, every contrary project with its notes, and which projects support it.
- The other lessons that a planner is sent are just those in view for their sector that cite a matching project. On each side of any lesson, the matching projects are right and have all their citations, and the rest are counted correctly. A plan is outside a lesson's limits exactly when it lacks an ordinary limit or ticks an exclusion.
- **Saved plans and answers make no difference to any query about the book,** or to whether it's refused. src/privacy.stet lists those queries. A person's list of plans has all of their own and no other, and no code looks inside someone else's plan or answer.
- **A saved plan opens with its sector and its ticks, except those whose name or meaning has changed since.** Each of those is sent with its old and present words. Only its owner can open a plan, or its risk sheet.
- **An answer is current exactly while its lesson is a risk to the plan, and the risk has the *basis* that the answer was saved on.** A basis is the claim, and a fingerprint each of the reasons and the contrary citations. That a fingerprint changes just when those do is only tested.
- A plan's owner is sent each of its answers word for word, with the claim as it was. One is marked "no longer a risk" exactly when its lesson isn't one.
- The search behind "1 of 2 risks answered" finds just a plan's risks, and takes only a current answer as answering one. The two numbers themselves are only tested.
- "Tick projects" is sent every project, ticked exactly when it has the circumstance.

**What any call to the server can change.** These are also checked at run time, on every change.
- **A lesson's author can't remove or alter contrary evidence that someone else entered,** whatever their role. They can't change or remove that citation or its project, reword the claim, or delete the lesson. Nor can they retire a circumstance while it's *in use*, which means that a project or a limit has it. People are told apart by their accounts (see Limits).
- Only an editor adds or lifts a limit, and adds it in their own name. When it's added, an ordinary limit is a clean divider, and an exclusion is a warning sign. While it stands, nobody else can reword the claim. **A lesson's author never lifts someone else's limit on it.**
- Only an editor changes the list of circumstances, and one that's in use isn't reworded or deleted. A planner can't write a project, a lesson or a citation. Only its author changes a lesson or a citation, and only its recorder or an editor a project. Only an admin sets someone else's name.
- No account is newly given a name that counts as the same as another account's. Which names count as the same is only tested (see Limits).
- No person, circumstance or project is newly given a name that has a refused character. That those characters are the ones in NOTES.md is only tested.
- A circumstance's date is set when it's added, given a new name or meaning, or brought back, and by nothing else.
- A project's circumstances are on the list, it never gains a retired one, and its year isn't in the future. A citation's project and lesson are in the book. So is a limit's lesson, and its circumstance is on the list and isn't retired.
- A lesson's history records who wrote it, and each change to its claim, reasoning, sector, citations or limits, with who made it and when. It keeps what the claim, reasoning, sector or citation was before. Nothing there is changed or removed while the lesson exists.
- The history also records who corrected a cited project, or retired or brought back one of its circumstances, and when. It doesn't keep the project's earlier details.
- Only its owner saves or deletes a plan or an answer. No answer outlives its plan.

These proofs are about the changes that this build makes. Data that another build saved is checked when the server starts, but only that everything it refers to exists, and that no limit's circumstance is retired.

**What a save from "Tick projects" does**
- **It changes only that one circumstance, and only on the projects whose boxes were sent.** Each of those ends up as asked, and one that already was isn't touched. Nothing else changes but the history, not even when a project was last saved. That the page sends just the boxes that the editor changed is only tested.
- **Each change is in the history of every lesson that cites the project,** as a correction by that editor which lists just that tick.

**What's accepted, and what's refused**
- **A citation is refused unless the claim and the project are still as the evaluator's page sent them.** That covers the project's details, its ticks, and their names and meanings. Otherwise an evaluator can cite any project once on any lesson, and it's saved as they wrote it. Revising a citation is also refused if its project has changed.
- An editor can make any clean divider a limit, and any warning sign an exclusion, unless it's already a limit of either kind, it's retired, or the claim has changed since they read it. **It's also refused unless the circumstance's name and meaning are still as the editor's page sent them.**
- A plan isn't saved under a name that has a refused character.
- An editor may lift any limit, unless it has changed since they read it, or it's someone else's on their own lesson. That the limit then goes is only tested.
- A save from "Tick projects" is accepted from an editor and nobody else. It's refused just when the circumstance has been retired, deleted or reworded, one of the projects has been deleted, or one that would change is cited by someone else against the editor's own lesson.
- An answer is refused unless its risk has the basis that the page sent, and is saved with that basis. That it's otherwise accepted is only tested.

## What's only tested
Everything else, including:
- All of the page, including that it sends the claim, the project, the circumstance or the risk that it showed, and stops one press after a change, even on a project's form that has been left and has come back. Also which projects a search offers, that it shows answers only with their plan's ticks and sector, and how the sheet prints.
- The rest of each reply: its order, a lesson's words and its history, people's names, the details on a project's page, which limits a reader is offered to lift, the marks in the side-by-side table, near misses, disputed marks, a sheet's notice of rewording, and which projects a lesson's page names as unchecked.
- Which ticks a correction from a project's form lists in the history, and that no change records anything extra there.
- The number of projects that a save from "Tick projects" says it changed, the details beside each box, and which boxes are locked.
- That after any run of an author's changes, a circumstance that still divides the two sides is called a divider. Also that an admin can't rename someone who has cited a project.
- That lookalike names are refused, that other names are accepted, and that an answer of only invisible characters is refused.
- That a project is saved only against the list that was on its form.
- That a plan is saved with its sector, and with the words that its planner saw.
- That people can do the other things that they're allowed to.
- That visitors see nothing, that only admins see email addresses, and that no mutation gives away what's in a plan, or is refused to someone else because of an answer.

The tests include races, lost replies, crashes and restarts, and break each rule on saved data on purpose. test/large_book.py checks 1,000 projects, 200 lessons and 50 answered plans on the built server. test/many_ticks.py ticks 1,000 projects in one save. test/earlier_book.py, test/limited_book.py and test/twin_book.py open books that earlier builds saved. Those five need Python 3, and the tests of printing, of the search and of the "Tick projects" screen need Chromium.

    stet prove --thorough
    stet test --thorough --scripts

## Limits
- **Admins may write lessons, and are trusted not to abuse disabling or second accounts.** One could disable a critic, or correct a contrary project, retire a circumstance or lift a limit from a second account. The history would show that under the second account's name. They still couldn't touch the critic's citation.
- **An author can still undo a divider from the supporting side,** by changing their own citations, or a supporting project that they may correct. One who is an editor can untick a circumstance on every project that has it, unless one of those is cited against them, and then retire, reword or delete it. The history shows the unticking.
- **Other lookalikes, and names that differ by an accent, count as different names.** Rural with a Cyrillic а can be listed beside Rural, and São Tomé Port recorded beside Sao Tome Port. The same goes for people and plans.
- **A project's form can't always put its work back.** If a box that was ticked has since been retired, deleted or moved to another heading, that tick may be dropped, and the typed text quoted in a notice. The first press is still stopped.

REVIEWS.md has an example of each of the rest, which the owner has left as they are:
- Retiring a plan's only tick clears its risk sheet, with no notice.
- An author can take a risk off every plan by disputing one project, unless the lesson has a limit.
- "Keep mine" on a project's form drops an editor's tick without showing it.
- A correction can turn a cited project into another, and the history doesn't keep what it was.
- A saved plan isn't told of a warning sign that joined the list after it.
- A bookmark of an open plan ticks a reworded circumstance, with no notice of the rewording.
- A stranger who joins under a colleague's name keeps it for good, even once they're disabled.
- "Cite a project" stops at 50 matches without saying so.
- An accented letter sorts after Z, among risks and on lists of circumstances.

## Reading the code
Start with src/rows.stet for the data, src/state.stet, src/rules.stet and src/recording.stet for its rules, and src/dividers.stet for the search. src/risks.stet says what a risk is, and src/basis.stet what an answer rests on. src/access.stet says who may do what. Most other files in src/ export what the screens in site/src/ call. After changing a saved type, run `stet accept`.

The page uses Stet's look, data tables, dialogs, tabs, menus, tooltips, toasts and searchable select. It leaves four parts that might have fitted:
- drafts.Autosave, since it would leave a project's form on a shared device after a sign-out. site/src/list_watch.stet has the page keep the form's list with its ticks instead.
- MultiSelect, since an unticked circumstance means that a project lacked it, so an evaluator has to see every one.
- diff_view, since the history only quotes a sentence or two.
- shortcuts, since nothing here is done often enough to need a key.

## Putting it online
Stet's pages are experimental.

For a hosting service, run `stet release --verify --target x86_64-linux-gnu` and then `stet deploy docker`, which adds a Dockerfile and out/backup. Ship everything in out/, and give it these settings. `stet doc DEPLOY BACKUPS` has the rest.
- HOST=0.0.0.0 serves other machines, and PORT is 8080 by default. HOSTS lists the names that people call it by, separated by commas, such as notes.example.com or a router's nas.lan or nas.fritz.box. The server refuses any other, apart from an address or a local name such as localhost.
- STET_BEHIND_PROXY=https says that a proxy in front of it handles TLS. With no proxy, as on a local network, set it to `none`. Passwords and cookies then travel unencrypted.
- DATA is the folder that it saves in, which has to be on a disk that lasts. After the first start, set DATA_THERE=1, so that it won't start empty if that disk is missing. Back it up with `out/backup --from FOLDER --to NEW_FOLDER`, and never with cp.
- ADMIN_EMAIL and ADMIN_PASSWORD add an admin. Use an address that's yours, since its mail can reset the password. If no admin can sign in, a new address adds another.
- SMTP is the mail relay's HOST:PORT, and SMTP_LOGIN is user:password@HOST if it needs a login. MAIL_FROM is the sender's address, and SITE_URL is where a mail's links lead.
