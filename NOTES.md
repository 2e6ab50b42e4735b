# Notes

## Open questions for the owner
There are none.

## Rules that must always hold
Each role may do all that the ones above it in this table may.

| Who | May |
|-|-|
| A visitor | join or sign in, and sees nothing of the book |
| A planner | read the whole book, tick circumstances to see risks and matching evidence, save plans, and answer their risks |
| An evaluator | record projects, write lessons, and cite projects for or against any lesson |
| An editor | keep the list of circumstances, correct anyone's project, tick a circumstance on many projects at once, and add and lift limits |
| An admin | invite people, give roles, disable accounts, and see email addresses |

**Dividers and limits**
1. A circumstance is called a clean divider only when every supporting project has it and no contrary project does, with at least one of each.
2. Only an editor adds or lifts a limit, and a lesson has at most one on a circumstance. At the moment that it's added, an ordinary limit is a clean divider, and an *exclusion* is a warning sign. Every other rule on limits covers both kinds. A lesson's author never lifts someone else's limit on it, whatever their role.
3. A limit never hides evidence, or takes it out of a count.

**A lesson's author can never remove or alter contrary evidence entered by someone else,** whatever their role. So:

4. Only the person who entered a citation can change or withdraw it.
5. An author can't correct or delete a project that someone else has cited against their lesson, even if they recorded it, and that includes its box under "Tick projects". While that citation stands, they can't retire any circumstance that's in use, since it could be what divides the two sides. Another editor can.
6. Once someone else has cited a project on a lesson, its claim can't be reworded and it can't be deleted.
7. A circumstance can't be reworded or deleted while a project or a limit has it.

**The record**

8. Nobody puts a project, a lesson, a citation or a limit in someone else's name. Only its author edits a lesson, and they can't reword its claim while someone else's limit is on it.
9. A project's circumstances come from the shared list, and it didn't finish in a year that's still to come.
10. Every citation is of a project and a lesson that are in the book. Every limit is on a lesson that's in the book, and its circumstance is on the list and isn't retired.
11. A lesson's history is only ever added to, for as long as the lesson exists. Each change to its claim, reasoning, sector, citations or limits is recorded there, with who made it and when. So is what the claim, reasoning or sector was before.
12. Nobody else, not even an admin, sees or changes a planner's saved plans or answers, or is refused or told anything because of one.
13. No new account has another person's name, compared as projects' names are. Disabled people and open invitations count.
14. A citation is saved only against the claim and the project that its evaluator was shown.

**Risks**

15. A planner is shown every risk to their plan, and nothing else is called one, however alike they ask projects to be. Once something is ticked, a lesson in view is a risk if the plan is outside its limits, even ones in doubt. It's also one if it has at least two projects on each side, and the plan ticks a warning sign or lacks a clean divider.
16. A risk counts as answered only while its claim, reasons and contrary citations are those that the planner was shown.
17. Every answer belongs to a saved plan, and is deleted with it.

**Tick projects**

18. A save changes only that one circumstance, and only on projects whose boxes the editor changed.
19. Each change is in the history of every lesson that cites the project, as a correction under the editor's name.

**Words and names**

20. No tick on a project, and no limit, is saved under words that its maker wasn't shown.
21. A search never says that no project matches when one does.
22. A book that an earlier build saved still opens, with every name as it was.

## Other rules that a user would notice
- Each person cites a project once on a lesson, and has to say why. A project counts once on a side, however many people cite it there.
- In "Cite a project", a project matches when each typed word is in its name or country, in any order, whatever the case, accents and spacing. One whose whole name was typed comes first.
- The citation dialog shows the chosen project's details, and its circumstances' names and meanings. It can't be cited until they're there. If any of them changes, the next press saves nothing, and the one after it saves. Revising a citation works in the same way.
- A limit stays when the evidence changes. It's in doubt while it isn't a clean divider, or for an exclusion a warning sign. The lesson is then listed under "For an editor", as is one with a clean divider that isn't an ordinary limit, or a warning sign that isn't an exclusion. The contents show those too.
- The dialog that adds a limit shows the circumstance's name and meaning. If either changes while it's open, the first press saves nothing, and the reason is kept. Its theme doesn't count. The dialog closes if the page learns that it's no longer a clean divider, or for an exclusion a warning sign.
- An exclusion reads "Not where: Private operator" wherever limits appear, the history included. To change a limit's kind, an editor lifts it first.
- An editor may add a limit to their own lesson, and may lift that one, and it doesn't stop them from rewording the claim. Any editor but the author can lift any of a lesson's limits.
- A lesson's sector and reasoning can be edited even when its claim is fixed. A save that changes nothing records nothing.
- A *warning sign* is in every contrary project and no supporting one, with at least one of each. A *near miss* would be a clean divider but for one project, which is one of at least three supporting or two contrary. A near miss can't be a limit of either kind.
- A project matches a plan if it has more than half of the ticked circumstances, or all or at least one if the planner prefers. What else it has makes no difference.
- A plan is within a lesson's limits if it ticks every ordinary limit and no exclusion.
- A planner may choose one sector, other than Multisector, and links and saved plans keep it. The lessons *in view* are then those filed under it or Multisector, and those that cite a project of that sector on either side. With none chosen, all are. It doesn't affect which projects match. A link that names Multisector opens with none.
- Risks come first, whether or not any project matches: those with the most contrary projects lead, and ties go alphabetically by claim. Each gives its reasons once, marks those that are limits, and shows every contrary project, marking those that don't match. It counts the supporting projects that don't match, if there are any, as "It also held in 2 projects less like yours". Other lessons count both sides.
- The other lessons in view that cite a matching project follow: first those whose limits the plan meets, and then those with none.
- A saved plan has at most one answer to each risk, not blank and of up to 1,000 characters. Answers belong to the plan as it opens, so they aren't shown or offered while the screen has other ticks or another sector. Saving a plan opens it. Its id is then in the address, and anyone else who follows that link gets just the ticks, the sector and the likeness.
- An answer "needs another look" while the claim, the reasons or the contrary citations differ from those shown when it was saved. Saving it again, even unchanged, makes it current. If any of them changes while the planner is writing, the first press saves nothing, says so, and keeps their words.
- For that, a reason is a circumstance's name and meaning, and whether the plan has or lacks it, but not whether it's a limit. A citation is its project and its note. So correcting a project's details changes no citation, and nor does withdrawing one and entering it again in the same words.
- While a lesson isn't a risk, or once it's deleted, its answer is listed under "No longer a risk", with the claim as it was. It can be removed, but not changed.
- The list of saved plans shows "1 of 2 risks answered", counting only current answers to present risks.
- A saved plan's risk sheet has its name, sector, ticks, any notice of rewording and the reader's date, and then each risk with its reasons, cautions, the number of all its supporting projects, its contrary projects and its answer. It doesn't say which projects match, since a plan doesn't keep how alike they must be.
- A circumstance joins the list when it's added, given a new name or meaning, or brought back. A new heading, or a save that changes nothing, neither adds nor clears a caution.
- A retired circumstance stays on its projects, but can't be newly ticked, isn't compared, and is ignored in a plan. Any editor can bring it back.
- A saved plan opens without any circumstance whose name or meaning differs at all from when it was saved. A notice gives the old and present words, unless it's retired or deleted. Its theme doesn't count, the saved plan isn't changed, and editors hear nothing of it. A plan from before those words were kept opens with all of its ticks, as a link to the planner's screen does.
- If a ticked circumstance is reworded or leaves the screen before its plan is saved, the first press saves nothing.
- If the list of circumstances changes while a project's form is open, the first press saves nothing, so that the evaluator can check their ticks. The form names whatever has joined the list, or has a new name or meaning. The same goes for a form that comes back with unsaved work, as after Back or a reload, if the list has changed since that work began.
- "Tick projects" is in the menu of each circumstance that isn't retired. A save says how many projects changed, leaving out any that were already as asked. It doesn't count as saving a project for the caution that nobody may have checked it.
- There, a box follows other people's corrections until the editor changes it. Pressing it again takes the change back, and it then shows what's saved. Unsaved boxes aren't kept, so a link or a reload asks first.
- A box is locked if rule 5 keeps the editor from correcting its project. If that comes about after they've changed it, a press saves nothing until they take the change back. The same goes for a deleted project, until they leave it out. Their other changes are kept.
- Nor does a press save anything while the circumstance is retired or deleted. If its name or meaning has changed, nothing is saved until the editor accepts the new words. Its theme doesn't count.
- A project can be deleted only while no lesson cites it, and a lesson only while it has no citations or limits.
- No two projects, circumstances or plans of one person share a name, whatever its case, the width of its spaces, or any invisible characters in it. For that, i, I, ı and İ are one letter. Each person can keep 50 plans.
- A new or changed name of a person, project, circumstance or plan is refused if it has a control character (a tab is one), a line break (U+2028 and U+2029 count), U+2800, U+202A to U+202E, or U+2066 to U+2069. A saved name that has one, or that counts as the same as another, keeps working until it's changed. An answer that has only those characters, spaces or other invisible ones is blank.
- A lesson's history shows its writing and editing, its citations and limits, corrections to the projects that it cites, and when one of their circumstances is retired or brought back. The words of a revised or withdrawn citation stay there.
- Someone who is made a planner again can no longer change what they entered. It stays in the book, as it does if they're disabled.
- Someone who joins is told that their name is taken only once they've confirmed their address, and can then choose another. An address can be invited again under its own name. An invitation holds its name until it's withdrawn, even once its link has expired. People who already share a name keep their accounts.
- An admin whom ADMIN_EMAIL adds is named Admin, or if that's taken Admin 2, and so on.

**Settled by the owner**
- Anyone who confirms an email address may join as a planner, and read the book.
- A disputed project counts on both sides, even if it's the author who disputes it. The lesson has no clean divider until its citers agree.
- Nobody can strike out another person's citation, even after they've left.
- An unticked circumstance means that the project lacked it. A limit may rest on contrary projects that were last saved before it joined the list. The lesson's page, the contents and a planner's advice then warn that nobody may have checked. The first two do so for any clean divider, and a risk for any of its reasons. A warning sign or an exclusion says the same of supporting projects.
- If every editor has been contradicted, retiring a circumstance that's in use waits for one who hasn't.
- Admins may write lessons, and are trusted not to abuse disabling or second accounts.
- Names that mix alphabets, other lookalikes, and names that differ by an accent count as different names.
