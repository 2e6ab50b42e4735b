# Notes

## Open questions for the owner
There are none.

## Rules that must always hold
Each role may do all that the ones above it in this table may.

| Who | May |
|-|-|
| A visitor | join or sign in, and sees nothing of the book |
| A planner | read the whole book, tick circumstances to see risks and matching evidence, save plans, and answer their risks |
| An evaluator | record projects, write lessons, and cite projects for or against any lesson |
| An editor | keep the list of circumstances, correct anyone's project, tick a circumstance on many projects at once, and add and lift limits |
| An admin | invite people, give roles, disable accounts, and see email addresses |

**Dividers and limits**
1. A circumstance is called a clean divider only when every supporting project has it and no contrary project does, with at least one of each.
2. Only an editor adds or lifts a limit, and a lesson has at most one on a circumstance. At the moment that it's added, an ordinary limit is a clean divider, and an exclusion is a warning sign. Every other rule on limits covers both kinds. A lesson's author never lifts someone else's limit on it, whatever their role.
3. A limit never hides evidence, or takes it out of a count.

**A lesson's author can never remove or alter contrary evidence entered by someone else,** whatever their role. So:

4. Only the person who entered a citation can change or withdraw it, even after they've left.
5. An author can't correct or delete a project that someone else has cited against their lesson, even if they recorded it, and that includes its box under "Tick projects". While that citation stands, they can't retire any circumstance that's *in use*, which means that a project or a limit has it. That waits for an editor who hasn't been contradicted.
6. Once someone else has cited a project on a lesson, its claim can't be reworded and it can't be deleted.
7. A circumstance can't be reworded or deleted while it's in use.

**The record**

8. Nobody puts a project, a lesson, a citation or a limit in someone else's name. Only its author edits a lesson, and they can't reword its claim while someone else's limit is on it.
9. A project's circumstances come from the shared list, and it didn't finish in a year that's still to come.
10. Every citation is of a project and a lesson that are in the book. Every limit is on a lesson that's in the book, and its circumstance is on the list and isn't retired. Every answer belongs to a saved plan, and is deleted with it.
11. A lesson's history is only ever added to, for as long as the lesson exists. It records each change to the claim, reasoning, sector, citations or limits, with who made it and when, and keeps what the claim, reasoning, sector or citation was before. It also records each correction to a cited project, and when one of its circumstances is retired or brought back.
12. A save from "Tick projects" changes only that one circumstance, and only on projects whose boxes the editor changed. Each change counts as that editor's correction.
13. No citation is saved against a claim or a project that its evaluator wasn't shown. No tick on a project, and no limit, is saved under words that its maker wasn't shown.
14. A search never says that no project matches when one does.
15. A book that an earlier build saved still opens, with every name as it was.

**Plans and risks**

16. Nobody else, not even an admin, sees or changes a planner's saved plans or answers, or is refused or told anything because of one.
17. A planner is shown every risk to their plan, and nothing else is called one, however alike they ask projects to be. Once something is ticked, a lesson in view is a risk if the plan lacks an ordinary limit or ticks an exclusion, even one in doubt. It's also one if it has at least two projects on each side, and the plan ticks a warning sign or lacks a clean divider.
18. A risk counts as answered only while its claim, reasons and contrary citations are those that the planner was shown.

**Names**

19. No account, project or circumstance is given the name of another, and no plan that of another of its owner's. Disabled people and open invitations count. Names are the same whatever their case, the width of their spaces or any invisible characters, and i, I, ı and İ are one letter. A new or changed name is also refused if it has a control character (a tab is one), a line break (U+2028 and U+2029 count), U+2800, U+202A to U+202E, or U+2066 to U+2069. A saved name that breaks this rule keeps working until it's changed.

## Other rules that a user would notice
**A stopped press**
- If something that a save rests on changes while its form is open, the first press saves nothing, says so and keeps what was entered. The next one saves. This table says what each save rests on. A circumstance's *words* are its name and meaning, and not its heading.

| Saving | Rests on |
|-|-|
| A project | The whole list of circumstances. The form names whatever has joined the list. This goes for a form that comes back with unsaved work too, as after Back or a reload. |
| A citation, new or revised | The project's details and its circumstances' words, and for a new one the claim. The dialog shows those, and nothing is cited until they're there. |
| A limit | The claim, and the circumstance's words, which the dialog shows. It closes if the page learns that the evidence no longer bears out the limit. |
| A plan | The words of each ticked circumstance, and its still being on the screen. |
| An answer | The risk's claim, reasons and contrary citations. |

- Under "Tick projects", every press is stopped until the cause has gone. The editor has to accept a circumstance's new words, take back a change to a box that rule 5 has since locked, or leave out a deleted project. Their other changes are kept. Nothing is saved while the circumstance is retired or deleted.

**People**
- Anyone who confirms an email address may join as a planner. They're told that their name is taken only once they've confirmed it, and can then choose another.
- An invitation holds its name until it's withdrawn, even once its link has expired. An address can be invited again under its own name.
- An admin whom ADMIN_EMAIL adds is named Admin, or if that's taken Admin 2, and so on.
- Someone who is made a planner again can no longer change what they entered. It stays in the book, as it does if they're disabled.

**Circumstances and projects**
- A circumstance *joins the list* when it's added, given new words or brought back. An unticked one means that the project lacked it, even if the project was last saved before it joined.
- If such a project is on the contrary side of a clean divider, or the supporting side of a warning sign, there's a caution that nobody may have checked. The lesson's page and the contents give it, and a planner's advice does for a limit or a risk's reason. Saving the project's form counts as checking it, and a save from "Tick projects" doesn't.
- A retired circumstance stays on its projects, but can't be newly ticked, isn't compared, and is ignored in a plan. Any editor can bring it back.
- "Tick projects" is in the menu of each circumstance that isn't retired. A box follows other people's corrections until the editor changes it, and pressing it again takes the change back. Unsaved boxes aren't kept, so a link or a reload asks first. A save says how many projects changed, leaving out any that were already as asked.
- A project can be deleted only while no lesson cites it.

**Lessons and limits**
- A lesson's sector and reasoning can be edited even when its claim is fixed, and a save that changes nothing records nothing. It can be deleted only while it has no citations or limits.
- Each person cites a project once on a lesson, and has to say why. A project counts once on a side, however many people cite it there. One that's cited both ways is *disputed*, and counts on both.
- In "Cite a project", a project matches when each typed word is in its name or country, in any order, whatever the case, accents and spacing. One whose whole name was typed comes first.
- A *near miss* would be a clean divider but for one project, which is one of at least three supporting or two contrary.
- A limit stays when the evidence changes, and is *in doubt* while the evidence doesn't bear it out. The lesson is then listed under "For an editor", as is one with a clean divider that isn't an ordinary limit, or a warning sign that isn't an exclusion. The contents show those too.
- An exclusion reads "Not where: Private operator" wherever limits appear, the history included. To change a limit's kind, an editor lifts it first.
- An editor may add a limit to their own lesson and lift it, and it doesn't stop them from rewording the claim. Any editor but the author can lift any of a lesson's limits.

**Planning**
- A project matches a plan if it has more than half of the ticked circumstances, or all or at least one if the planner prefers. What else it has makes no difference, and nor does the sector.
- A planner may choose one sector, other than Multisector, and links and saved plans keep it. The lessons *in view* are then those filed under it or Multisector, and those that cite a project of that sector on either side. With none chosen, all are. A link that names Multisector opens with none.
- Risks come first, whether or not any project matches: those with the most contrary projects lead, and ties go alphabetically by claim. Each gives its reasons once, marks those that are limits, and shows every contrary project, marking those that don't match. It counts any supporting projects that don't match.
- The other lessons in view that cite a matching project follow: first those whose limits the plan meets, and then those with none. They count the projects on both sides that don't match.

**Saved plans and answers**
- Each person can keep 50 plans, and their list shows counts such as "1 of 2 risks answered". Saving a plan opens it. Its id is then in the address, and anyone else who follows that link gets just the ticks, the sector and the likeness.
- A saved plan opens without any circumstance whose words differ at all from when it was saved, but isn't itself changed. A notice gives the old and present words, unless it's retired or deleted. A plan from before those words were kept opens with all of its ticks.
- A saved plan has at most one answer to each risk, of up to 1,000 characters. It can't be blank, or have only spaces and the invisible or refused characters of rule 19. Answers belong to the plan as it opens, so they aren't shown or offered while the screen has other ticks or another sector.
- An answer that no longer counts under rule 18 "needs another look". Saving it again, even unchanged, makes it current. For that, a reason is a circumstance's words and whether the plan has or lacks it, but not whether it's a limit. A citation is its project and its note, so neither correcting the project nor entering the citation again in the same words changes it.
- While a lesson isn't a risk, or once it's deleted, its answer is listed under "No longer a risk", with the claim as it was. It can be removed, but not changed.
- A risk sheet has its plan's name, sector, ticks, any notice of rewording and the reader's date. Then it has each risk with its reasons, cautions, the number of all its supporting projects, its contrary projects and its answer. It doesn't say which projects match.
