# Reviews

## 2027-01-09, of cc802c8

### What was tried

All of it was on the built page, in Chromium.

- 150 generated guides, with outlines that were random, finished, rebuilt or had a question taken
  out, against a separate model written from README.md. Every lead, backup line, score, count of
  branches, tick, reason and heading agreed, and no tree was lost.
- The sample in all four seasons. Moves, double clicks, Ctrl+Z in a form, changes to earlier
  entries, two tabs, full storage, odd names and labels, and files that were cut short or doubled.
- A PDF of 206 questions, and finishing keys of up to 400 species. On generated guides of up to 200,
  taking out a question, borrowing an outline and removing a trait. None took much over 2 s.

### Bugs, worst first

**1. A state that's removed and typed back before saving is erased from every species, silently.**

- *Input:* in the sample, rebuild the summer key. Under Traits, edit Bark, and press the × beside
  "scaly". Press Add a state, type "scaly", and Save. The form reads just as it did when it opened.
  That's how she'd mend a slip without losing her other changes, or move a state to the end.
- *Right answer:* Bark has the same five states, so the species keep their records and the key stays
  as it was. At the least, she's told what saving erases, as she is when a question is left out.
- *What it did:* there's no message, and seven species lose "scaly". Four become unknown, and Red
  maple, Black birch and Eastern hemlock keep only their other state. "scaly" also moves from lead
  1a to 1b. In Try it, a red maple (scaly, broad and deciduous, opposite, lobed) ended at "Red maple"
  before, and now ends at "You've found it: Sugar maple". The scores on Write the key do drop, but
  don't say why. Undo restores it, until the page is reloaded.

**2. The handout's list of trees puts a name with an accent out of order.** This one is small.

- *Input:* in the sample, add the species "Épicéa", and go to Print.
- *Right answer:* "The trees" is alphabetical, so it belongs after Eastern hemlock, where a visitor
  who has reached that name will look.
- *What it did:* it's last, after White pine. So were "Érable à sucre" and "ʻŌhiʻa".

### For the owner to decide

These are gaps in what's promised. Each was seen, and could hurt a user.

- **A trait that doesn't apply is treated as unknown, so a visitor can be stuck.** Finish the
  sample's key, and move Needles to the start. Question 1 is then "Needles in fives" or "in pairs,
  single or scale-like", which nobody can answer for the 14 broadleaved trees. The page gives no
  warning, and still counts 16 of 18 as always named. Finishing can do it too: with a pine, a hemlock
  and an oak of the same bark, it asked about the oak's needles. Should "doesn't apply" be recorded
  apart from "unknown"?
- **A tick can take away a backup, and nothing says so.** Take an oak and an elm, one question about
  Fruit (marked, all year), and Leaves (not in winter) as its backup. Ticking Winter turns the line
  into "Nothing to see? Try both.", for summer's visitors too. The third score still says 2 of 2,
  though that handout names neither without fruit. This is README.md's open question.
- **A visitor who takes a backup and then finds a fruit can meet a question where nothing fits.** A
  beech recorded with "nut or winged" fruit was sent by its bark to "acorn" or "nut". With a winged
  one there's no way on, and the paper doesn't say to go back or to keep using the backups.
- **Finishing is refused outright on a patchy guide.** With 80 species and 20 traits, 30% of the
  records unknown and many variable, it would pass 500 questions, so it adds none. With 60 species
  it fit, but took up to 449.
- **The warning on labels that read alike goes only by commas and "or".** "red/brown" beside "red"
  gets none, and "under 2,5 cm" beside "over 2,5 cm" gets a false one.
- **Two tabs that save in the same instant lose one change,** with no message. At 20 ms apart, both
  were kept, so one person is unlikely to meet it.
- **The browser's own Print isn't always the key alone.** With Guide open it gives that dialog, and
  the warning that a saved guide couldn't be read is printed above the heading.

## 2027-01-09, second review, of f6d9fca

The code is the same as in the review above, so its two bugs and its gaps still stand.

### What was tried

All of it was on the built page, in Chromium. Touch was emulated, and no other browser was tried.

- Dragging by mouse and by finger, in windows 360 to 1920 px wide, with the outline scrolling under
  the drag. Folded branches, and scrolling and jumping through a key of 155 questions.
- 60 runs of 150 random clicks, drags and keys, with Undo and Escape in mid-drag. None gave an error.
  After each, undoing everything, redoing it and reloading gave the right guide and the same handout.
- Rebuilding 100 generated guides, against a separate model of README.md's order of suggestions. Each
  of the 1,214 questions was a best one, and no branch was left unfinished.
- The tables' pages, sorting and search. Blocked storage, the 200 steps of Undo, a file with a byte
  order mark, and the same file three times. PDFs in dark mode, with a toast up, and with storage full.
- A chain of 500 questions over the sample, and 50 species with no records added to a finished key of
  100. No change took over 2 s.

### Bug

**Picking up a question can shift the rows, so letting go in the same place rearranges the key.**

- *Input:* open the sample on a touch screen of 1024 × 768, a tablet on its side. Touch the middle of
  "2 Needles?", slide 5 px to the right, as in a clumsy tap, and let go.
- *Right answer:* nothing changes, since the finger never left the place where the question was.
  That's what happens at 1180 × 820, and a tap that doesn't slide changes nothing at either size.
- *What it did:* the rows jumped down 27 px as the question lifted, so it was dropped on the row
  above. Needles became question 1, and the key went from 7 questions to 13. That handout starts by
  asking about the needles of the 14 broadleaved trees. "Ask it first here" shows while the finger is
  down, but there's no message afterwards. The change is saved, so only Undo before a reload restores it.
- *Also seen* with questions 4 and 7 at that size, with question 2 at 1080 × 810, and with question 7
  at 744 × 1133. It happens with a mouse too: in a window of 1024 × 768, rename Needles to "Needle
  bundles", and slip 6 px while clicking it.

### For the owner to decide

Each was seen, and could hurt a user.

- **One gap in a rare tree's record can send the commonest tree to the bottom of the key.** Take an
  abundant hickory, alone in having shaggy bark, and eight rare trees that each have a yes-or-no trait
  of their own. Rebuilt, the hickory takes 1 step, and the average is 2.0. Make one rare tree's Bark
  unknown, and those are 8 and 7.2, with Bark not among the three suggestions shown. Asking Bark first
  by hand gives 2 and 2.7, and still names all nine. That's README.md's order of suggestions, but the
  brief wants common trees to take few steps, and nothing points her to the gap.
- **Retyping a trait's states in another order swaps the species' records.** The form has no way to
  reorder them. In Twigs, type "alternate" over the first and "opposite" over the second, and Save.
  The maples are now printed under "Twigs alternate", with no message and no change in any score. It's
  fair as two renames, but is worth settling along with the first review's bug 1.
- **A swipe that starts on a question moves it, and doesn't scroll.** On a phone of 390 × 844, swiping
  120 px up from "3 Twigs?" took the sample from 3 species always named to 1, with no message. Should
  a finger have to rest on a question to lift it?
- **A form that's left open can save into another guide.** Open Red oak's form, start an empty guide
  in another tab, and Save. The new guide gains a Red oak with no records, and nothing says so.
- **A deep branch is out of sight on a phone.** At 390 px, the end of a chain of 23 questions showed
  as a blank outline, with its rows off to the right.
