# Reviews

Bugs 1 to 3 and 5 to 7 have since been mended. The owner has left the rest as they are, and README.md lists them under Limits.

## 2027-01-08, at 4ea0cec
I read the code, and tried the built server directly and in Chromium. The examples start from this book, in which Ed is an editor, Bo an evaluator and Pat a planner. Ann wrote the lessons and their supporting citations, and Bo the contrary ones.

| Lesson | Supporting | Contrary |
|-|-|-|
| Fees | Wells (Rural, Locally run), Springs (Rural, Staged) | Pumps (Rural, Private operator), Taps (Private operator) |
| Stages | Roads (Staged), Bridges (Staged) | Ferry (Rural), Port (none) |
| Training | Wells | Taps |

These showed nothing wrong:
- Visitors, other people's plans, joining with a member's or an invitee's address, a repeated save, two editors saving at once, and a kill and restart.
- "Tick projects" on a slow network, through the browser's history, by keyboard, and with 1,000 rows on a desktop and a phone. Saving 10,000 boxes took 0.6 s.
- Rewording or retiring a tick while a plan is being saved, leaving a citation or an answer half written, blank names, 350 circumstances, and the longest answers on a risk sheet.

### Bugs, worst first
**1. A project's form that's left and reopened saves a tick under words that the evaluator never ticked.**
- Input: Ed adds Gravity fed. Bo opens "Correct" on Taps, ticks Gravity fed, and follows the link to Lessons. Ed rewords it as Diesel pumped. Bo goes Back, and presses Save once.
- Right answer: the press saves nothing and tells him what changed, as when he stays on the form, or else the tick isn't put back. NOTES.md says that if the list changes while a project's form is open, the first press saves nothing. Bo never said that Taps was diesel pumped.
- What it did: the form came back with Diesel pumped ticked and no warning, and the first press saved it. The history says that Bo ticked Diesel pumped, and that's now a warning sign on Training.
- The same happens after a reload, on "Record a project", and when only the meaning has changed. A reload also clears "New on the list since you began", and the next press then counts the project as checked for the new circumstance.

**2. Moving a circumstance to another heading marks checked projects as unchecked.**
- Input: Ed adds Coastal. Bo checks Pumps and Taps, and saves them again. In "Reword", Ed changes only the heading, from Setting to Money. He then ticks Coastal on Wells and Springs.
- Right answer: Coastal is a clean divider on Fees with no caution. NOTES.md warns only of projects that were last saved before it joined the list, and doesn't count a new heading as a rewording for plans or "Tick projects".
- What it did: Fees says "Some contrary projects were saved before this was on the list. Check them and save them again: Pumps, Taps", which is false. The contents and a planner's risk warn too. Pressing Save in "Reword" with nothing changed does the same.

**3. A blank character makes a second name that looks just like the first.**
- Input: someone joins as "Ed" followed by U+2800, the Braille blank. Bo records "Wells", and Ed adds "Rural", with the same ending.
- Right answer: each is refused. NOTES.md says that names are the same whatever invisible characters are in them, and rule 13 applies that to accounts.
- What it did: all three were accepted. People shows two rows named Ed, and "Tick projects" two named Wells.

**4. An accented letter sorts after Z.**
- Input: Pat's risks include "Audits help", "Écoles rurales need boarding" and "Zoning helps", with two contrary projects each.
- Right answer: that order, since NOTES.md says that ties go alphabetically by claim. "Tick projects" does sort É with E.
- What it did: Écoles came after Zoning. The boxes on the planner's screen put "Émigré funded" after Staged too.

### For the owner to decide
- **An author who is an editor can get round the ban on retiring a divider.** With Ann as an editor, retiring Staged is refused, since Bo has contradicted her. But one save from "Tick projects" unticks it on Roads, Bridges and Springs. It's then not in use, and she can retire, reword or delete it. Stages then stops being a risk to a plan that lacks Staged. Its history shows her unticking, but not what she did to the circumstance. Should a contradicted author be kept from changing an unused circumstance too?
- **Retiring a plan's only tick clears its risk sheet, with no notice.** A plan that ticked only Island had two risks, both for circumstances that it lacked. Once Island was retired, its sheet said "Risks (0)" and "No lesson in view is a risk to this plan". That follows rule 15, but reads as an all-clear.
- **An author can take a risk off every plan by disputing one project.** Ann cited Pumps as supporting Fees, and Fees left Pat's risk sheet. This follows from what the owner has settled about disputed projects, unless the lesson has a limit.
- **"Keep mine" on a project's form drops an editor's tick without showing it.** Bo ticks Rural on the form for Bridges, while Ed ticks Metered on it from "Tick projects". Bo's press is stopped, but he isn't shown what changed, and "Keep mine" then unticks Metered.

## 2027-01-08, a second look, at 433d785
The code is the same as in the review above, so its bugs stand. I looked where it didn't, on the built server and in Chromium, starting from the same book.

These showed nothing wrong:
- Cancel on a project's form and in the citation dialogs, a form that's reopened over someone else's correction, and one answer written in two tabs.
- A session that ends while an answer is being written, after which the same person or another signs in. Back after signing out.
- Two admins demoting each other at once, 60 times. Restarting with ADMIN_EMAIL set to a disabled admin, a member or an invitee. Trying six taken names on one code to join.
- Ticking and saving a plan on a slow network, and ticking with the server down, which is announced. Odd addresses, pasting too much text, and long words on a phone.
- 2,000 projects, 300 lessons of 30 citations, one of 1,000, and 50 plans. No timed call took over 0.6 s. The planner's screen was the slowest to draw, at about 12 s with no sector chosen, and 4 s for another tick.

### Bugs, worst first
**5. A limit is saved, in an editor's name, on a circumstance that they never saw.**
- Input: Ed adds Metered, and ticks it on Wells and Springs. On Fees, the admin presses "Make it a limit", types "Meters let fees be collected", and loses their connection. Ed unticks Metered on both projects, rewords it as Solar, and ticks it on them again. The admin's dialog still asks "Limit this lesson to “Metered”?". They press "Add the limit", and the connection comes back.
- Right answer: the press saves nothing and says why, as it does for a citation, a plan or "Tick projects" after a rewording. By rule 8 a limit is in its editor's own name, and the admin never agreed to Solar.
- What it did: Fees became "Limited to Solar", with the reason "Meters let fees be collected" and "Added by Admin". The history says that Admin added the limit "Solar". Pat's plan is now outside the limits because it "lacks Solar".
- If the connection comes back before the press, the dialog's heading changes to Solar with no warning, and the first press still saves. A page that missed the rewording was needed in both cases, so this should be rare.

**6. "Cite a project" says that a project isn't in the book when it is.**
- Input: in the dialog's "Search by name or country", Bo types "Malawi " with a space after it, as a phone's keyboard adds, or pastes " Wells". Or he records "Lake  Dam" with two spaces, which the page shows as "Lake Dam", and then searches for "Lake Dam".
- Right answer: Malawi's projects, Wells, and Lake Dam. The search under Projects finds each of them, and NOTES.md counts the two spellings of Lake Dam as one name.
- What it did: each time, "No project matches. Record it under Projects first." Recording Lake Dam is then refused with "A project of that name is already in the book." "Malawi Wells" finds nothing either.

**7. Two more kinds of name get past the test for repeats.** Neither has a blank character, as bug 3 does.
- Input: a stranger joins as U+202E, the right-to-left override, followed by "dE". Bo records "Işık Barajı", and then the same name in Turkish capitals, "IŞIK BARAJI".
- Right answer: the account and the second project are refused. Rule 13 keeps a new account from having another person's name, and NOTES.md says that no two projects share a name, whatever its case.
- What it did: both were accepted. People draws that name as "Ed", just like the editor's. "İzmir Port" and "izmir port" also became two projects, so one project could be counted twice.

### For the owner to decide
- **A correction can turn a cited project into another one, and the history doesn't show it.** Ed changed the name, country, sector, year and summary of Pumps, making it Kilns. Bo's contrary note now stands under Kilns, and Pat's answer to Fees stays current. The history has "Bo cited Pumps as contrary" and "Ed corrected Kilns", with nothing to link them or to say what changed. README.md names this gap. Should the history at least keep the old name?
- **A saved plan isn't told of a warning sign that joined the list after it.** Pat saved a transport plan that ticks Staged. Ed then added Coastal and ticked it on Ferry and Port, making it a warning sign on Stages. Pat's sheet still says "No lesson in view is a risk to this plan", though Pat was never asked about Coastal. A project in that position gets a caution.
- **A bookmark of an open plan ticks a reworded circumstance, with no notice of the rewording.** Pat's plan ticked Gravity fed, which Ed reworded as Diesel pumped. The bookmark opened with Diesel pumped ticked, and said only that the plan "has other ticks or another sector". NOTES.md allows that of a link, but this one has the plan's id.
- **A stranger can take a colleague's name for good.** Someone joined as Cy Moyo. Even after disabling them, the admin couldn't invite the real Cy Moyo under that name, or rename or remove the account. That follows rule 13. Should an admin be able to rename a disabled planner?
- **"Cite a project" stops at 50 matches without saying so.** With 71 projects in Kenya, a search for Kenya left out Turkana wind, and the list looked complete.
