# Notes

## Open questions for the owner
There are none.

## Rules that must always hold
Each role may do all that the ones above it in this table may.

| Who | May |
|-|-|
| A visitor | join or sign in, and sees nothing of the book |
| A planner | read the whole book, tick circumstances to see matching evidence, and save plans |
| An evaluator | record projects, write lessons, and cite projects for or against any lesson |
| An editor | keep the list of circumstances, correct anyone's project, and add and lift limits |
| An admin | invite people, give roles, disable accounts, and see email addresses |

**Dividers and limits**
1. A circumstance is called a clean divider only when every supporting project has it and no contrary project does, with at least one of each.
2. Only an editor adds or lifts a limit, and a limit is a clean divider at the moment that it's added. A lesson's author never lifts someone else's limit on it, whatever their role.
3. A limit never hides evidence, or takes it out of a count.

**A lesson's author can never remove or alter contrary evidence entered by someone else,** whatever their role. So:

4. Only the person who entered a citation can change or withdraw it.
5. An author can't correct or delete a project that someone else has cited against their lesson, even if they recorded it. While that citation stands, they can't retire any circumstance that's in use, since it could be what divides the two sides. Another editor can.
6. Once someone else has cited a project on a lesson, its claim can't be reworded and it can't be deleted.
7. A circumstance can't be reworded or deleted while a project or a limit has it.

**The record**

8. Nobody puts a project, a lesson, a citation or a limit in someone else's name. Only its author edits a lesson, and they can't reword its claim while someone else's limit is on it.
9. A project's circumstances come from the shared list, and it didn't finish in a year that's still to come.
10. Every citation is of a project and a lesson that are in the book. Every limit is on a lesson that's in the book, and its circumstance is on the list and isn't retired.
11. A lesson's history is only ever added to, for as long as the lesson exists. Each change to its claim, reasoning, sector, citations or limits is recorded there, with who made it and when. So is what the claim, reasoning or sector was before.
12. Nobody else, not even an admin, sees or changes a planner's saved plans.
13. No new account has another person's name, compared as projects' names are. Disabled people and open invitations count.
14. A citation is saved only against the claim and the project that its evaluator was shown.

## Other rules that a user would notice
- Each person cites a project once on a lesson, and has to say why. A project counts once on a side, however many people cite it there.
- The citation dialog shows the chosen project's details, and its circumstances' names and meanings. It can't be cited until they're there. If any of them changes, the next press saves nothing, and the one after it saves. Revising a citation works in the same way.
- A limit stays when the evidence changes. If it's no longer a clean divider, it's shown as in doubt, and the lesson is listed under "For an editor", as is one with a clean divider that isn't a limit yet.
- An editor may add a limit to their own lesson, and may lift that one, and it doesn't stop them from rewording the claim. Any editor but the author can lift any of a lesson's limits.
- A lesson's sector and reasoning can be edited even when its claim is fixed. A save that changes nothing records nothing.
- A *warning sign* is in every contrary project and no supporting one, with at least one of each. A *near miss* would be a clean divider but for one project, which is one of at least three supporting or two contrary. Neither can be a limit.
- A project matches a plan if it has more than half of the ticked circumstances, or all or at least one if the planner prefers. What else it has makes no difference.
- A planner sees each lesson that cites a matching project: first those whose limits they meet, then those with none, and then the rest. A plan has to have all of a lesson's limits to be within them.
- A retired circumstance stays on its projects, but can't be newly ticked, isn't compared, and is ignored in a plan. Any editor can bring it back.
- A saved plan opens without any circumstance whose name or meaning differs at all from when it was saved. A notice gives the old and present words, unless it's retired or deleted. Its theme doesn't count, the saved plan isn't changed, and editors hear nothing of it. A plan from before those words were kept opens with all of its ticks, as a link to the planner's screen does.
- If a ticked circumstance is reworded or leaves the screen before its plan is saved, the first press saves nothing.
- If the list of circumstances changes while a project's form is open, the first press saves nothing, so that the evaluator can check their ticks.
- A project can be deleted only while no lesson cites it, and a lesson only while it has no citations or limits.
- No two projects, circumstances or plans of one person share a name, whatever its case, the width of its spaces, or any invisible characters in it. Each person can keep 50 plans.
- A lesson's history shows its writing and editing, its citations and limits, corrections to the projects that it cites, and when one of their circumstances is retired or brought back. The words of a revised or withdrawn citation stay there.
- Someone who is made a planner again can no longer change what they entered. It stays in the book, as it does if they're disabled.
- Someone who joins is told that their name is taken only once they've confirmed their address, and can then choose another. An address can be invited again under its own name. An invitation holds its name until it's withdrawn, even once its link has expired. People who already share a name keep their accounts.
- An admin whom ADMIN_EMAIL adds is named Admin, or if that's taken Admin 2, and so on.

**Settled by the owner**
- Anyone who confirms an email address may join as a planner, and read the book.
- A disputed project counts on both sides, even if it's the author who disputes it. The lesson has no clean divider until its citers agree.
- Nobody can strike out another person's citation, even after they've left.
- An unticked circumstance means that the project lacked it. A limit may rest on contrary projects that were last saved before it joined the list. The lesson's page, the contents and a planner's advice then warn that nobody may have checked. The first two do so for any clean divider, and a warning sign says the same of a supporting project.
- If every editor has been contradicted, retiring a circumstance that's in use waits for one who hasn't.
- Admins may write lessons, and are trusted not to abuse disabling or second accounts.
- Names that mix alphabets count as different names.
