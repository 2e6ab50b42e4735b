# Notes

## Open questions for the owner
- **May anyone read the book?** Banks usually publish their evaluations, so anyone who confirms an email address joins as a planner, and can read it. For invitations only, set `anyone_may_join` to false in share/joining.stet.
- **What if two evaluators disagree about one project?** Both citations stand, since otherwise an author could shut out contrary evidence by citing a project first. The project is marked as disputed and counts on both sides, so the lesson has no clean divider until they agree.
- **Should anyone be able to strike out another person's citation?** Today nobody can, not even an admin. So a mistaken citation by someone who has left stays in the book.
- **Does an unticked circumstance mean that the project lacked it?** Today it does. If a contrary project was last saved before a clean divider joined the list, the lesson's page and the contents warn that nobody may have checked, and so does a planner's advice if it's a limit. A warning sign says the same of a supporting project. The alternative is to refuse such a limit until those projects are saved again.
- **What if every editor has a lesson that someone else has contradicted?** Rule 5 then stops them all from retiring a circumstance that's in use, so it stays on offer until an admin appoints an editor who has none. The alternative is to let them, and to go on comparing retired circumstances on the projects that could have ticked them.
- **Are admins trusted to keep the rule on contrary evidence?** An admin who wrote a lesson can disable whoever contradicted it, or invite a second account under any name, even that person's, and correct the contrary project from there. The alternative is that admins write no lessons.
- **Should a citation be refused if its project has just been corrected?** Today it's saved. So an author can change a project's ticks between an evaluator's reading and citing it, and the history doesn't show that. The alternative is to show the project in the dialog, and refuse the citation if that has changed.
- **May an author who is an editor lift someone else's limit on their lesson?** Today they may, and the history shows it. The alternative is to leave that to another editor.
- **May an author rewrite a lesson's reasoning once it's contradicted?** Today they may, and the history doesn't show it. The alternative is to record the old words, or fix them along with the claim.
- **Should a saved plan follow a reworded circumstance?** One that no project has can be reworded, even from Rural to Urban, and plans that tick it then mean the new words. The alternative is to drop it from them, even when only a typo was mended.
- **Should names that mix alphabets be refused?** Rural with a Cyrillic а counts as a new name, so an editor can list a twin of a circumstance on purpose. Both show on the list.

## Rules that must always hold
Each role may do all that the ones above it in this table may.

| Who | May |
|-|-|
| A visitor | join or sign in, and sees nothing of the book |
| A planner | read the whole book, tick circumstances to see matching evidence, and save plans |
| An evaluator | record projects, write lessons, and cite projects for or against any lesson |
| An editor | keep the list of circumstances, correct anyone's project, and add and lift limits |
| An admin | invite people, give roles, disable accounts, and see email addresses |

**Dividers and limits**
1. A circumstance is called a clean divider only when every supporting project has it and no contrary project does, with at least one of each.
2. Only an editor adds or lifts a limit, and a limit is a clean divider at the moment that it's added.
3. A limit never hides evidence, or takes it out of a count.

**A lesson's author can never remove or alter contrary evidence entered by someone else,** whatever their role. So:

4. Only the person who entered a citation can change or withdraw it.
5. An author can't correct or delete a project that someone else has cited against their lesson, even if they recorded it. While that citation stands, they can't retire any circumstance that's in use, since it could be what divides the two sides. Another editor can.
6. Once someone else has cited a project on a lesson, its claim can't be reworded and it can't be deleted.
7. A circumstance can't be reworded or deleted while a project or a limit has it.

**The record**

8. Nobody puts a project, a lesson, a citation or a limit in someone else's name. Only its author edits a lesson, and they can't reword its claim while someone else's limit is on it.
9. A project's circumstances come from the shared list, and it didn't finish in a year that's still to come.
10. Every citation is of a project and a lesson that are in the book. Every limit is on a lesson that's in the book, and its circumstance is on the list and isn't retired.
11. A lesson's history is only ever added to, for as long as the lesson exists. Each change to its claim, its citations or its limits is recorded there, with who made it and when.
12. Nobody else, not even an admin, sees or changes a planner's saved plans.

## Other rules that a user would notice
- Each person cites a project once on a lesson, and has to say why. A project counts once on a side, however many people cite it there.
- A limit stays when the evidence changes. If it's no longer a clean divider, it's shown as in doubt, and the lesson is listed under "For an editor", as is one with a clean divider that isn't a limit yet.
- An editor may add a limit to their own lesson, and that limit doesn't stop them from rewording it. A lesson's sector and reasoning can be edited even when its claim is fixed.
- A *warning sign* is in every contrary project and no supporting one, with at least one of each. A *near miss* would be a clean divider but for one project, which is one of at least three supporting or two contrary. Neither can be a limit.
- A project matches a plan if it has more than half of the ticked circumstances, or all or at least one if the planner prefers. What else it has makes no difference.
- A planner sees each lesson that cites a matching project: first those whose limits they meet, then those with none, and then the rest. A plan has to have all of a lesson's limits to be within them.
- A retired circumstance stays on its projects, but can't be newly ticked, isn't compared, and is ignored in a plan. Any editor can bring it back.
- If the list of circumstances changes while a project's form is open, the first press saves nothing, so that the evaluator can check their ticks.
- A project can be deleted only while no lesson cites it, and a lesson only while it has no citations or limits.
- No two projects, circumstances or plans of one person share a name, whatever its case, the width of its spaces, or any invisible characters in it. Each person can keep 50 plans.
- A lesson's history shows its writing and rewording, its citations and limits, corrections to the projects that it cites, and when one of their circumstances is retired or brought back. The words of a revised or withdrawn citation stay there.
- Someone who is made a planner again can no longer change what they entered. It stays in the book, as it does if they're disabled.
