# Reviews

## 2027-01-08, at 4ea0cec
I read the code, and tried the built server directly and in Chromium. The examples start from this book, in which Ed is an editor, Bo an evaluator and Pat a planner. Ann wrote the lessons and their supporting citations, and Bo the contrary ones.

| Lesson | Supporting | Contrary |
|-|-|-|
| Fees | Wells (Rural, Locally run), Springs (Rural, Staged) | Pumps (Rural, Private operator), Taps (Private operator) |
| Stages | Roads (Staged), Bridges (Staged) | Ferry (Rural), Port (none) |
| Training | Wells | Taps |

These showed nothing wrong:
- Visitors, other people's plans, joining with a member's or an invitee's address, a repeated save, two editors saving at once, and a kill and restart.
- "Tick projects" on a slow network, through the browser's history, by keyboard, and with 1,000 rows on a desktop and a phone. Saving 10,000 boxes took 0.6 s.
- Rewording or retiring a tick while a plan is being saved, leaving a citation or an answer half written, blank names, 350 circumstances, and the longest answers on a risk sheet.

### Bugs, worst first
**1. A project's form that's left and reopened saves a tick under words that the evaluator never ticked.**
- Input: Ed adds Gravity fed. Bo opens "Correct" on Taps, ticks Gravity fed, and follows the link to Lessons. Ed rewords it as Diesel pumped. Bo goes Back, and presses Save once.
- Right answer: the press saves nothing and tells him what changed, as when he stays on the form, or else the tick isn't put back. NOTES.md says that if the list changes while a project's form is open, the first press saves nothing. Bo never said that Taps was diesel pumped.
- What it did: the form came back with Diesel pumped ticked and no warning, and the first press saved it. The history says that Bo ticked Diesel pumped, and that's now a warning sign on Training.
- The same happens after a reload, on "Record a project", and when only the meaning has changed. A reload also clears "New on the list since you began", and the next press then counts the project as checked for the new circumstance.

**2. Moving a circumstance to another heading marks checked projects as unchecked.**
- Input: Ed adds Coastal. Bo checks Pumps and Taps, and saves them again. In "Reword", Ed changes only the heading, from Setting to Money. He then ticks Coastal on Wells and Springs.
- Right answer: Coastal is a clean divider on Fees with no caution. NOTES.md warns only of projects that were last saved before it joined the list, and doesn't count a new heading as a rewording for plans or "Tick projects".
- What it did: Fees says "Some contrary projects were saved before this was on the list. Check them and save them again: Pumps, Taps", which is false. The contents and a planner's risk warn too. Pressing Save in "Reword" with nothing changed does the same.

**3. A blank character makes a second name that looks just like the first.**
- Input: someone joins as "Ed" followed by U+2800, the Braille blank. Bo records "Wells", and Ed adds "Rural", with the same ending.
- Right answer: each is refused. NOTES.md says that names are the same whatever invisible characters are in them, and rule 13 applies that to accounts.
- What it did: all three were accepted. People shows two rows named Ed, and "Tick projects" two named Wells.

**4. An accented letter sorts after Z.**
- Input: Pat's risks include "Audits help", "Écoles rurales need boarding" and "Zoning helps", with two contrary projects each.
- Right answer: that order, since NOTES.md says that ties go alphabetically by claim. "Tick projects" does sort É with E.
- What it did: Écoles came after Zoning. The boxes on the planner's screen put "Émigré funded" after Staged too.

### For the owner to decide
- **An author who is an editor can get round the ban on retiring a divider.** With Ann as an editor, retiring Staged is refused, since Bo has contradicted her. But one save from "Tick projects" unticks it on Roads, Bridges and Springs. It's then not in use, and she can retire, reword or delete it. Stages then stops being a risk to a plan that lacks Staged. Its history shows her unticking, but not what she did to the circumstance. Should a contradicted author be kept from changing an unused circumstance too?
- **Retiring a plan's only tick clears its risk sheet, with no notice.** A plan that ticked only Island had two risks, both for circumstances that it lacked. Once Island was retired, its sheet said "Risks (0)" and "No lesson in view is a risk to this plan". That follows rule 15, but reads as an all-clear.
- **An author can take a risk off every plan by disputing one project.** Ann cited Pumps as supporting Fees, and Fees left Pat's risk sheet. This follows from what the owner has settled about disputed projects, unless the lesson has a limit.
- **"Keep mine" on a project's form drops an editor's tick without showing it.** Bo ticks Rural on the form for Bridges, while Ed ticks Metered on it from "Tick projects". Bo's press is stopped, but he isn't shown what changed, and "Keep mine" then unticks Metered.
