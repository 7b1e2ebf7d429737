# Trailside Identification Key

This web page helps a park naturalist write a key to the park's trees, which is a chain of either-or
questions that leads a visitor to a name. It shows where each species ends up, suggests the next
question, and prints a numbered key for a season. It runs in the browser, with no server.

    stet run --watch    # serves it at http://127.0.0.1:8080
    stet test           # needs Node 22.15 or later, and Chromium
    stet release        # writes the site to site/dist

## From the sample to a printed key

The page opens in summer, with a sample park whose key is half written. The sample is for
illustration, so check it against a field guide before you use it.

1. On **Write the key**, each row is a *branch*, with a leaf for each species that reaches it. The
   scores say that 3 of the 18 species are always named, and that a visitor takes 3.3 steps.
2. Press **Try Needles?** on row 2b to take that suggestion. Eastern hemlock gets its own branch.
3. Press **Finish with suggestions**. Now 16 of 18 are always named, in 4.0 steps on average. Red
   oak and Black oak stay together as *lookalikes*, since nothing in summer tells them apart.
4. Open **Try it**, and answer "evergreen" and then "in fives". You've found White pine.
5. Open **Print**, and press **Print the summer key**. It has 18 questions, and begins like this,
   with tips between them:

       1a Foliage evergreen                         go to 2
       1b Foliage broad and deciduous               go to 5
       2a Needles in fives                          White pine
       2b Needles in pairs, single or scale-like    go to 3

For your own park, start an empty guide under **Guide**. Under **Traits**, list what visitors can
look for, with each trait's *states* and seasons. Under **Species**, *record* each tree's states and
how common it is. Pick several states if a trait varies, and leave it *blank* if it's unknown or
doesn't apply.

A trait can be in season and still not be there, as a young tree has no fruit. Tick **May be
missing** to *mark* it, and its questions get a *backup*, which is something else to look at. At a
branch, a trait is *dependable* if it's in season, unmarked, and recorded for every species there.

## Rules that must always hold

1. A species with a variable or unknown trait follows every answer that it could match, and no other.
2. A branch is called finished only when one species remains.
3. No suggestion relies on a trait that's out of season, even in finishing or rebuilding a key.
4. If a tree agrees with its species' record, that species is among the names that the visitor ends
   with, whichever marked traits they can't see.
5. A backup relies only on a dependable trait.
6. A printed question is warned of just when its trait is unmarked, and blank for a species there.
7. The heading never names a season in which a numbered question can't be answered.
8. Saving a trait never changes which species have a state whose label it keeps, or which answer
   that state belongs to.
9. With no other season ticked, the handout is the chosen season's own, with nothing added or changed.
10. A swipe, or a drag that ends where it began, never changes the key.

## The other rules

### The outline

- Each season has its own outline, which can start from another's questions.
- Answers add up, so a second question about a trait is only about the states that are left. An
  answer lists only the states that its species could show.
- A branch with several species and no question is unfinished if a trait in season always tells two
  of them apart. Otherwise they're lookalikes.
- A question of your own may be out of season. It's flagged, and the printed key stops short of it,
  with all the species that got that far. The branches under it fade, but still get suggestions.
- Labels that read alike, such as "red or brown" beside "red", get a warning in two answers or two
  groups of a backup. They can still be saved and printed.

### Suggestions

A branch with no question has a suggestion for each trait in season that could rule out one species
and keep another. Neither answer is a dead end. The panel shows the first three, and **Write your own
question** has the others. Finishing and rebuilding follow their order:

1. Those whose answers both rule out a species come first. The rest say that they only sometimes help.
2. Within each group, dependable traits lead.
3. Next come traits that are known for more of the branch's species.
4. After that, the best is the one that most nearly halves the trees that visitors meet, counting
   abundant, common, occasional and rare as 27, 9, 3 and 1.

### Moving questions

- Drag a question, or press **Move** and choose a row. On a branch above it, it's asked first. On
  any other, it takes along the questions under it, and swaps with what was there.
- Asking a question first, moving one up or taking one out keeps only those under it that are in
  season and still divide the species, alone or with a later question about the same trait. Removing
  a trait takes out its questions in the same way. The page says when a question is no longer asked
  anywhere in the part that was rearranged.
- A mouse lifts a question by moving. A finger has to rest on it first, and otherwise scrolls.
  Lifting shifts no row.
- Putting a question down on its own row changes nothing. Letting go within 12 px of the press
  counts as that row, even if the outline has scrolled.
- Holding it near an edge scrolls the outline, once it has left its own row.

### Saving a trait's states

- A label that the trait had when its form opened is that same state, on whichever row it now is.
  Case and the space around it are ignored, and the states take the form's order and spelling.
- A new label renames the state that was on its row. If that state's label is on another row, or the
  row was added, it's a new state.
- Any other old state is removed. Each that some species had gets a message, such as "Removed
  “scaly” from 7 species. Undo brings it back."

So exchanging two names takes three saves. Give one a spare name, give its old name to the other,
and then replace the spare.

### Backups

Each printed question about a marked trait has a backup line, which stays with it on paper, and is in
its branch's panel too. New traits, and those of older guides, start unmarked.

> Nothing to see? Bark smooth: 14a; furrowed: 14b; scaly: try both.

- It lists the states of one trait that the species there could show, given the earlier answers.
- A state goes to a if every species there that could show it follows a, and failing that to b on the
  same terms. Otherwise it's "try both". The groups come in that order, and none is empty.
- Its trait is the one that sends the most visitors a single way, weighed as for average steps. A tie
  goes to the earlier trait. If none sends anyone, the line is "Nothing to see? Try both."
- The question's tip is printed above it. The backup's own tip is shown only in Try it.
- A key with such lines explains at the top that "try both" means following each answer, dropping a
  path where nothing fits, and keeping every name that's reached.
- A third score is shown while a trait in season is marked. It counts a species if all of its trees
  end with that name alone when no marked trait can be seen. "Which aren't?" lists the others.

### Try it

Try it does as the paper does. "Nothing to see" asks the backup, or tries both if there's none. That
walks a and then b, and from then on each question also offers "None of these", which drops that
path. The result lists each species once, in the order reached, and names a tree only if there's just
one. Each press is a step, and Back undoes one. It starts over when the season or its key changes.

### Warnings about blanks

> Question 1, Needles, isn't recorded for 14 species there. If it doesn't apply, a visitor can't answer.

The branch's panel shows this, and names those species. Print shows it for the lowest number, and
adds any others, as in "Check 4 and 6 too." It's never on the paper, and doesn't stop printing. To
clear it, record the trait, mark it, or put a question above that sets those trees aside.

### One handout for several seasons

Unless the key is empty, Print has a tick under **Also for** for each other season. The ticks
themselves aren't printed.

- The heading names the chosen and ticked seasons from spring to winter, as in "A key for spring,
  summer and autumn". With all four it's "A key for all year". The questions, numbers and answers are
  the chosen season's alone, as are the suggestions and the scores.
- A season can't be ticked if a printed question can't be answered in it. The lowest such number is
  given, as in "Question 4, Leaves, can't be answered in winter."
- Backups choose among the traits that can be seen in every season of the heading, on paper, in the
  panel and in Try it. So a backup never stops a tick, but a tick may change it to the next best or
  to "Try both", and the handout may then name fewer trees than the third score counts.
- A tick is cleared by any change after which it couldn't be ticked. All are cleared when the season
  changes. That includes changes by Undo, Redo or another browser tab, and Undo brings no tick back.
- Ticks last from screen to screen, and printing from any screen uses them. They aren't saved, so
  reloading clears them, as does opening or starting a guide here.

### Keeping a guide

- The guide is kept in the browser. **Guide** saves it to a file, opens one, or starts an empty one.
- The last 200 changes can be undone, until the page is reloaded or another tab changes the guide.
- A tab that missed another's save doesn't erase it. A form can't replace or remove a species or a
  trait that has changed since it was opened, and a change that's refused changes nothing.
- Only a *valid* guide is read or saved. No title, name or label in it is blank. No two species, two
  traits or two states of a trait have the same name, ignoring case. Its ids all differ, it's within
  the limits below, and each recorded state exists. Each question is about one of its traits, and is
  at the start or under another.
- A guide that can't be read isn't repaired. Guide offers the latest one as a file, just as it was.

## What's proved

The proofs are in site/src/rules, and hold for any valid guide. They take a tree to show one state of
every trait, which is among those recorded for its species, if any are. **Rules 1 to 8 are proved,**
and so are these:

- **The outline** has each written question once, in order, with the states that were chosen for
  each answer. Unfinished branches and lookalikes are judged as above. A tree's answers lead to the
  end of a branch, and its species is on every branch along the way (survey.stet).
- **Suggestions** overlook no useful trait, rule out some species, lead to no dead end, and follow
  the first two steps of their order. The first has two answers that each rule out a species whenever
  a trait in season always tells two apart (suggest.stet).
- **The printed key** has just the questions that a visitor can reach and answer, in the outline's
  order and numbered from 1. It's empty only if the first is absent or out of season. Each answer has
  its branch's species and states, and goes to that branch's question if it's printed
  (couplets.stet). At each number exactly one answer fits a tree, every "go to" is forward, and the
  key stops only where the outline asks nothing more in season (proofs/reading.stet).
- **A backup** lists the right states and sends each the right way (backup.stet). In Try it, no true
  answer loses the visitor's species, and the result has each name once (walk.stet).
- **A warning about blanks** has the right number and species, and the lowest comes first
  (blanks.stet).
- **A handout** is for just the chosen season and the ticked ones that it suits, in order. It suits a
  season just when the key has questions and all can be answered then, and the reason gives the first
  that can't. It has the chosen season's questions and answers, and its backups can be seen in all
  its seasons (handout.stet).
- **Moving a question** loses none, unless it goes to a branch above it (arrange.stet). Saving or
  removing a species or a trait loses no other, spares one that has changed since its form opened,
  and changes nothing if it's refused (edits.stet).
- **A guide** is read just when it's valid, and reads back as it was saved (guide.stet). Edits to its
  title, species, traits and questions keep it valid (edits.stet, arrange.stet).

The page's handlers aren't proved. So validity is also checked before every save, and a change that
fails is dropped.

## What's only tested

Everything else is only tested. That includes rules 9 and 10, that common trees take few steps, which
trait a backup uses and that there is one when it would help, and that no rule panics or runs forever.
It also includes the page itself: that it gives the rules the right guide, season and ticks, and all
that it draws, says and saves.

These are tested on generated guides, with up to 5 traits, 9 species and 14 questions a season:

- Each backup line, with or without ticks, the names that a walk ends with, and the third score agree
  with a slow model (backup_model.tests). So do the states that a form saves and reports as removed,
  and the warnings that the page shows about blanks.
- A species counts as always named just when the printed key never lists it with another.
- Finishing leaves no unfinished branch that a visitor can reach.
- Moving up a question that's in season leaves no tree more candidates. One that's out of season
  stops the key there, and trees that don't reach that branch end where they did. Moving one across
  and back restores the outline.
- Removing a trait keeps what the other questions in season told apart, or is refused.
- Marking changes no branch's species or status, neither of the first two scores, and nothing about
  the suggestions but their order.
- After any series of edits, the guide can be saved and read back.

Examples test the rest, such as that an edit is accepted and does what was asked, which questions a
rearrangement keeps, the rest of the suggestions' order, the counts of steps, when ticks are cleared,
and that older files open. Drags are tried in windows from 330 to 1460 px wide.

## Limits

- A trait has 2 to 8 states, and a season has up to 500 questions. A change that would need more is
  refused as a whole, even removing a trait.
- Many unknown or variable records make a long key, and finishing may be refused.
- Suggestions look one question ahead, so the key may not be the shortest. One blank in a rare tree's
  record can push a common tree far down a suggested key.
- The page can't tell "unknown" from "doesn't apply", so it warns of both and takes both as unknown.
  Nothing is promised once a visitor is asked about a maple's needles, though the maple may count as
  always named.
- The proofs take a trait to be missing for the whole walk or not at all. A visitor who takes a backup
  and then finds a fruit may meet a question where nothing fits, and has to go back.
- The proofs take a visitor to compare whole labels. The warning on labels that read alike misses
  "red/brown", and is false for "2,5 cm".
- "The trees" lists a name such as "Épicéa" after Z.
- The browser's own Print can give an open dialog, or the warning about an unread guide.
- A form that's left open can save into a guide that another tab started. Two tabs that save at the
  same moment can lose one change.
- On a phone, a very deep branch is off to the right.
- A finger's rest is a quarter of a second within about 10 px, so a very slow swipe can lift a
  question despite rule 10.
- With 150 species and 30 traits, changing a finished key took 0.2 to 0.4 s, and finishing it took 1
  to 3 s. In a chain of 500 questions that rule out none of them, a change took a minute, or over
  three if their trait was marked. A tick can nearly double the time for such a chain.
- Stet's pages are experimental. This one has been tried only in Chromium, with emulated touch.

## The code

- site/src/rules has the rules, with no vars or views. Its folder proofs/ is only for claims, and
  isn't built.
- site/src has the page's state, starting with notebook.stet. What goes on paper is `printing.key`.
- site/src/views has the views. Page tests share steps.tests and pointing.tests.

The page uses Stet's look, tree view, data table, dragging, undo, tabs, menus, popover, dialogs,
toasts, tooltips, shortcuts, icons and file button. It leaves these parts:

- The tree view's `movable` and extra/sortable's lists offer places between rows, but a question can
  only go onto a branch.
- extra/panes doesn't fit, since the panel has to drop below the outline on a phone, and needs no
  resizing.
- MultiSelect and the data table's grid are slower than ticking a trait's eight states at most.
