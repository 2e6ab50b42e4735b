# Lessons and Their Limits

This web app is a development bank's book of lessons. It sets the projects that support a lesson against those that contradict it, to show in which circumstances the lesson has held.

- **Evaluators** record finished projects, and tick their circumstances on a shared list, such as Rural or Locally run. They write lessons, such as "User fees improve upkeep", and cite projects for or against them.
- **The app** looks for single circumstances that separate the two sides. A *clean divider* is in every supporting project and in no contrary one, with at least one of each. A *warning sign* is the reverse: it's in every contrary project and in no supporting one.
- **Editors** keep the list, and can tick one circumstance on many projects at once. They can make a clean divider a *limit*, which says that the lesson holds only where that circumstance is. They can also make a warning sign an *exclusion*, which is a limit that says that the lesson doesn't hold there.
- **Planners** tick the circumstances of a project that they're planning, and see how each lesson fared in projects like theirs. A lesson is a *risk* to a plan that's outside its limits. With two or more projects on each side, it's also a risk to a plan that lacks a clean divider or has a warning sign. A planner can save a plan, answer each of its risks, and print them on a risk sheet.

NOTES.md gives the exact rules, and says who may do what.

## Trying it
You need Stet, and Node 22.15 or later. Start the server from this folder. It saves the book in data/, and prints any mail instead of sending it.

    ADMIN_EMAIL=admin@example.com ADMIN_PASSWORD=just-trying-it-out stet run

1. Open http://127.0.0.1:8080, and sign in with that address and password. You're an admin, so you can do everyone's work.
2. Under Circumstances, press "Start from a suggested list".
3. Under Projects, press "Record a project" for each project in the table below, and tick its circumstances. Give each the country Malawi, the sector Water and the year 2020.
4. Under Lessons, press "Write a lesson". Enter the claim "User fees improve upkeep", choose the sector Water, and add it to the book.
5. On the lesson's page, press "Cite a project" for each project. Choose its side from the table, and write a few words on what you found. After the fourth, the page shows one **clean divider**, which is Locally run.
6. Under Plan, tick Rural. The lesson appears as a **risk**, because your plan lacks Locally run. Tick that too, and it's no longer one.

| Project | Circumstances | Side |
|-|-|-|
| Wells | Rural, Locally run | It supports the lesson |
| Springs | Locally run | It supports the lesson |
| Pumps | Rural | It contradicts the lesson |
| Taps | none | It contradicts the lesson |

An admin invites evaluators and editors under People, and can demote or disable another admin. A server that has never been given ADMIN_EMAIL and ADMIN_PASSWORD has no admin, so everyone who joins it is a planner.

## What's proved
These rules are proved for every call to the server that doesn't panic. The proofs trust Stet's own code for storing data and signing in. They stop at the server's reply, so none covers the page. They also take changes one at a time, so several allowed ones may do what one alone couldn't (see Known limits).

- **A lesson's author can't remove or alter contrary evidence that someone else entered,** whatever their role. They can't change that citation or its project, reword the claim, delete the lesson, or retire a circumstance that a project or a limit has.
- **A circumstance that isn't retired is called a clean divider or a warning sign exactly when it is one.** It has to be one when it's made a limit, and the limit is marked as in doubt exactly while it isn't.
- **No evidence is hidden.** A lesson's page has every citation, word for word and on its own side, whatever the limits and whoever is reading.
- **A planner is sent every risk to their plan, and nothing else as one,** with all of its reasons and contrary projects. On their screen, just the right projects are shown as matching, and the rest are counted.
- **An answer to a risk is current exactly while the risk has the claim, and the fingerprints of its reasons and contrary citations, that it was saved with.**
- **Saved plans and answers are private.** Only their owner can open or change them, and they make no difference to any query about the book.
- **Only an editor changes the list or a limit, and a planner can't write a project, a lesson or a citation.** Nobody enters any of those in someone else's name.
- **While a lesson exists, its history is only added to.** It records each change to the lesson, its citations and its limits, and who corrected a cited project.
- **A citation, a limit, an answer or a save from "Tick projects" is refused if the words that the page sent with it are out of date.** Such a save changes only one circumstance, and only on the projects that were sent.
- **No new name has a character that could disguise it, and no new account's name counts as the same as another's.**

The claims in src/ give the exact terms, and prove some smaller rules too. The rules on changes cover those that this build makes. In a book that another build saved, the server only checks that everything referred to exists, and that no limit's circumstance is retired.

## What's only tested
All that has no claim is only tested, and these parts matter most.
- The page sends what it showed, and stops a press after something has changed.
- A form is saved as it was filled in, and a project only against the list that was on its form.
- Replies are in the right order, and the counts in "1 of 2 risks answered" are right.
- A fingerprint changes just when a risk's reasons or contrary citations do.
- The characters that are refused, and the names that count as the same, are those in NOTES.md. No two projects, circumstances or plans of one person are given the same name.
- Only admins give roles and see email addresses, visitors see nothing, and no change gives away what's in a plan.

The tests include races, lost replies, crashes and restarts, and break each rule on saved data on purpose. The scripts in test/ try the built server with 1,000 projects, and open books that earlier builds saved. The scripts need Python 3, and a few tests need Chromium. These two commands run the proofs and all the tests.

    stet prove --thorough
    stet test --thorough --scripts

## Known limits
**What authors and admins can still do**
- Admins may write lessons, and are trusted not to abuse their powers. One could disable a critic, or use a second account to correct a contrary project, retire a circumstance or lift a limit. The history would show the second account's name, and the critic's citation would stand.
- An author can undo a clean divider from the supporting side, by changing their own citations or a supporting project that they may correct. One who is an editor can untick a circumstance on every project that has it, unless one of those is cited against them, and then retire, reword or delete it. The history shows the unticking.
- An author can cite one of their lesson's contrary projects as supporting it too. That leaves no clean divider or warning sign, so the lesson stops being a risk to any plan, unless it has a limit.

**Projects**
- A correction can change every detail of a cited project, and so turn it into another. The history says who corrected it, but doesn't keep its earlier name or details.
- If an editor ticks a project while someone else is changing its ticks on its form, that person is asked whose to keep, but isn't shown the editor's tick. Choosing "Keep mine" drops it.
- A project's form that's left with unsaved work can't always put it back. If a ticked circumstance has since been retired, deleted or moved to another heading, that tick may be dropped, and the typed text only quoted in a notice. The first press of Save is still stopped.
- "Cite a project" offers at most 50 matches, and doesn't say when there are more.

**Plans**
- If every circumstance that a saved plan ticks is retired, its risk sheet shows no risks, and doesn't say why.
- A saved plan counts as lacking any circumstance that joined the list after it. If that's a warning sign, the planner isn't told to check whether they have it.
- A bookmark of an open plan keeps its ticks. If one of those circumstances is reworded, the bookmark ticks the new words, with no notice of the rewording.

**Names**
- Names that differ by an accent, or by a lookalike letter from another alphabet, count as different. So São Tomé Port can be recorded beside Sao Tome Port, and Rural with a Cyrillic а listed beside Rural. The same goes for people and plans.
- A stranger who joins under a colleague's name keeps it for good, even once they're disabled, so the colleague has to use another.
- An accented letter sorts after Z, among a plan's risks and on lists of circumstances.

## Reading the code
The server is in src/, the page is in site/src/, and share/ has what both use. Start with src/rows.stet for the data, and src/state.stet for the rules on it. src/access.stet says who may do what. src/dividers.stet finds clean dividers and warning signs, src/risks.stet says what a risk is, and src/planning.stet puts the planner's screen together. AGENTS.md says how to make a change and where its tests go.

The page uses Stet's look, data tables, dialogs, tabs, menus, tooltips, toasts and searchable select. It leaves out four parts that might have fitted.
- drafts.Autosave would leave a project's form on a shared device after a sign-out. So site/src/list_watch.stet has the page keep a stamp of the form's list with its ticks instead.
- MultiSelect would hide the unticked circumstances. An empty box says that a project lacked one, so an evaluator has to see them all.
- diff_view isn't needed, since the history only quotes a sentence or two.
- shortcuts isn't needed, since nothing here is done often enough to need a key.

## Putting it online
Stet's pages are experimental.

For a hosting service, run `stet release --verify --target x86_64-linux-gnu` and then `stet deploy docker`, which adds a Dockerfile and out/backup. Ship everything in out/, and give it these settings. `stet doc DEPLOY BACKUPS` has the rest.
- HOST=0.0.0.0 serves other machines, and PORT is 8080 by default. HOSTS lists the names that people call it by, separated by commas, such as notes.example.com or a router's nas.lan or nas.fritz.box. The server refuses any other, apart from an address or a local name such as localhost.
- STET_BEHIND_PROXY=https says that a proxy in front of it handles TLS. With no proxy, as on a local network, set it to `none`. Passwords and cookies then travel unencrypted.
- DATA is the folder that it saves in, which has to be on a disk that lasts. After the first start, set DATA_THERE=1, so that it won't start empty if that disk is missing. Back it up with `out/backup --from FOLDER --to NEW_FOLDER`, and never with cp.
- ADMIN_EMAIL and ADMIN_PASSWORD add an admin. Use an address that's yours, since its mail can reset the password. If no admin can sign in, a new address adds another.
- SMTP is the mail relay's HOST:PORT, and SMTP_LOGIN is user:password@HOST if it needs a login. MAIL_FROM is the sender's address, and SITE_URL is where a mail's links lead.
