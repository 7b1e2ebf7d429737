# Trailside Identification Key

A web page for writing a key to a park's trees: a chain of either-or questions that leads a visitor
to a name. It runs in the browser with no server, and opens with a sample park whose summer key is
half written. The sample is for illustration, so check it against a field guide before you use it.

    stet run --watch    # serves it at http://127.0.0.1:8080
    stet test           # needs Node 22.15 or later, and Chromium
    stet release        # writes the site to site/dist

It's written in Stet, whose pages are experimental. It has been tried only in Chromium.

## Using it

1. Under **Traits**, list what visitors can look for, the states of each, its seasons, and whether
   it may be missing.
2. Under **Species**, record each tree and how common it is. Pick several states for a trait that
   varies, and none for one that's unknown or doesn't apply.
3. Choose a season, and **Write the key**. Each row is a branch, with a leaf for each species that
   reaches it. Take a suggestion, write your own question, or finish the key with suggestions.
4. Drag a question, or press Move and choose a row. On a branch above it, it's asked first. On any
   other, it takes along the questions under it, and swaps with what was there.
5. **Try it** as a visitor would, and **Print** it, for one season or several.

Your work is kept in the browser, and the last 200 changes can be undone until the page is
reloaded or another tab changes the guide. **Guide** saves it to a file, opens one, or starts an
empty one. If what's kept in the browser can't be read, Guide offers that as a file too.

## Dragging a question

- A mouse lifts a question by moving. A finger has to rest on it briefly first, and otherwise scrolls.
  A rest is a quarter of a second within about 10 px, so a finger that creeps more slowly lifts it too.
- Lifting a question shifts no row, and putting it down on its own row changes nothing.
- Letting go within 12 px of where it was pressed counts as its own row, even if the outline has
  scrolled since.
- Holding it near an edge scrolls the outline, but not until it has left its own row.

One rule must always hold:

- A swipe, or a drag that ends where it began, never changes the key.

## Changing a trait's states

On Save, a state is known by its label, or failing that by its row:

- A label that the trait had when its form opened, ignoring case and the space around it, is that
  same state on whichever row it now is.
- A new label renames the state that was on its row, unless that state's label is on another row.
  Then it's a new state, as on an added row.
- Any other old state is removed. Each one that some species had gets a message: "Removed “scaly”
  from 7 species. Undo brings it back."
- The states take the form's order and spelling.

So **exchanging two names takes more than one save.** Give one of them a spare name, and save. Give
its old name to the other, and save. Then replace the spare.

One rule must always hold:

- Saving a trait never changes which species have a state whose label it keeps, or which answer that
  state belongs to.

## When there's nothing to see

A trait can be in season and still not be there, as a young tree has no fruit. Tick **May be
missing** on its form to *mark* it. New traits, and those of older guides, start unmarked. At a
branch, a trait is *dependable* if it's in season, unmarked, and recorded for every species there.
Marking changes no written question, no branch's species or status, and neither of the first two
scores.

**The backup line.** Each printed question about a marked trait has one, which stays with it on
paper, and is in its branch's panel too:

> Nothing to see? Bark smooth: 14a; furrowed: 14b; scaly: try both.

- It uses one dependable trait, and lists the states that the species there could show, given the
  earlier answers.
- A state goes to lead a if every species there that could show it follows a, and failing that to b
  on the same terms. Otherwise it's "try both". The groups come in that order, without empty ones.
- Its trait is the one that sends the most visitors to a single lead, weighing them as average steps
  does. A tie goes to the earlier trait. If none sends anyone, it's "Nothing to see? Try both."
- It doesn't print its own trait's tip, though Try it shows that. The question's tip is printed above
  it, so that "Look on the ground too" isn't read as being about the backup.
- A key with such lines explains at the top that "try both" means following each lead, dropping a
  path where nothing fits, and keeping every name reached.

**Try it** does as the paper does. "Nothing to see" asks the backup, or tries both if there's none.
Trying both walks a and then b, and from then on each question also offers "None of these", which
drops that path. The result lists each species once, in the order reached, and names a tree only
when there's just one. Each press is a step, and Back undoes one.

**The third score** is shown when a trait in season is marked. It counts a species if every tree
that agrees with its record ends with that name alone, for a visitor who can see no marked trait,
and "Which aren't?" lists those that don't count.

Two rules must always hold:

- If a tree agrees with its species' record, that species is among the names that the visitor ends
  with, whichever marked traits they can't see.
- A backup line never relies on a trait that's out of season, marked, or unknown for a species there.

## When a record is blank

A printed question gets a warning just when its trait is unmarked, and has no record for some species
that reaches it:

> Question 1, Needles, isn't recorded for 14 species there. If it doesn't apply, a visitor can't answer.

Its branch's panel shows that, and names those species. Print shows it for the lowest number, and
then any other numbers, as in "Check 4 and 6 too." It's never on the paper, and doesn't stop printing.

**The page can't know whether a blank means "unknown" or "doesn't apply",** so it warns of both, and
the warning is all that it does. Branches, suggestions, scores and the handout still take a blank as
unknown, so a tree can count as always named though a visitor can't answer for it. To clear a warning,
record the trait, mark it, or put a question above that sets those trees aside.

One rule must always hold:

- Every printed question about an unmarked trait that's blank for a species there is warned of, and
  no other is.

## One handout for several seasons

On Print, **Also for** has a tick for each of the other three seasons, unless the key is empty. The
ticks aren't printed, and change no outline, suggestion or score.

- **The heading** names the chosen season and the ticked ones, from spring to winter, as in "A key for
  spring, summer and autumn". With all four it's "A key for all year". The questions, numbers and
  leads are the chosen season's, and the other seasons' outlines play no part.
- **A season can't be ticked** if a printed question's trait can't be seen in it. The lowest such
  number is given beside its tick: "Question 4, Leaves, can't be answered in winter."
- **A backup line** chooses among the traits that can be seen in every season of the heading, so it
  never stops a tick. A tick may change the line, to the next best trait or to "Try both." The
  branch's panel and Try it have the same backup as the paper. The third score is still that of the
  chosen season alone, so the handout may name fewer trees than it counts.
- **A tick is cleared** by any change after which it couldn't be ticked, even one made by Undo, Redo
  or another browser tab. Undo doesn't bring it back.
- **Ticks aren't saved or undone.** They last from one of the page's tabs to another, and printing
  from any of those uses them. They're all cleared by opening or starting a guide here, by reloading,
  and when the season changes, even if it's Undo or another browser tab that changes it.

Two rules must always hold:

- The heading never names a season in which one of the numbered questions can't be answered.
- With nothing ticked, the handout is the chosen season's own, with nothing added or changed.

## The rules that it keeps

### Proved

These are proved in site/src/rules, for any *valid* guide, which is the only kind that the page will
read or save (valid.stet). In a valid guide, no title, name or label is blank. No two species, no
two traits and no two states of a trait have the same name, ignoring case. Its ids are all
different, it's within the limits below, each recorded state exists, and each question is about one
of its traits, at the start or under another.

Below, a *tree* is one of a species in the guide. It shows one state of every trait, and that state
is among those recorded for its species, if any are. **So nothing is promised once a visitor is
asked about a trait that doesn't apply,** such as a maple's needles. The page treats that as unknown,
and warns of it as "When a record is blank" says.

The outline:

- **A species with a variable or unknown trait follows every answer that it could match,** and no
  other (flow.stet).
- **The outline shows the questions that were written,** each once and in order. Answer a has the
  states that were chosen for it, and b has the rest, apart from any that an earlier answer ruled
  out (survey.stet, written.stet).
- **A branch is called finished only when one species remains.** One with several species and no
  question is called unfinished if a trait in season always tells two of them apart, and lookalikes
  if none does (survey.stet, telling.stet).
- **The outline never loses or misnames a tree.** Its answers lead to the end of a branch, and its
  species is on every branch along the way (survey.stet).

Suggestions:

- **No suggestion relies on a trait that's out of season,** and nor does a question that's added by
  finishing or rebuilding the key. At least one of a suggestion's answers rules out a species, and
  neither is a dead end (suggest.stet, arrange.stet).
- **No useful trait is overlooked.** At a branch with no question, a suggestion is worked out for each
  trait in season that could rule out one species and keep another (suggest.stet, survey.stet). The
  panel shows only the first three. For the others, choose the trait in Write your own question.
- **Suggestions whose answers both rule out a species come first,** and there is one whenever a trait
  in season always tells two species apart. Within that group, and within the rest, dependable
  traits come first (suggest.stet). That common trees take few steps isn't proved.

The printed key:

- **It has just the questions that a visitor can reach and answer in the season,** in the outline's
  order and numbered from 1. Each lead has its branch's species and the states that they could show,
  and goes to that branch's question if it's printed. The key is empty only if there's no first
  question, or it's out of season (couplets.stet, words.stet, reading.stet).
- **It never loses or misnames a tree.** At each number that the visitor comes to, exactly one lead
  lists what they see, and every "go to" is forward. They end at a lead that has their species, where
  the outline asks nothing more in season (reading.stet).
- **A backup never relies on a trait that's out of season, marked, or unknown for a species there.**
  Its states and their leads are as "The backup line" says above (backup.stet, couplets.stet). Which
  trait it uses, and that there's a backup whenever one would help, are only tested.
- **A missing trait never loses a tree.** Whichever marked traits a visitor can't see, the key and
  its backups take them to their species, perhaps along with other names (reading_backups.stet). In Try it,
  no true answer loses their species, and the result lists each name once (walk.stet). That each
  press moves on, what Back does, and which buttons are offered are only tested.
- **A printed question has a warning just when its trait is unmarked, and blank for a species there.**
  The warning has that question's number and just those species, and the lowest number comes first
  (blanks.stet).
- **A season can be ticked just when the key has questions, and all are in that season.** If some
  aren't, the reason gives the first. The handout is for the chosen season and each ticked one that
  passes this test, in the year's order (handout.stet).
- **A handout asks only about traits that are in season in all of its seasons,** in its numbered
  questions and in its backups. It has the chosen season's questions and leads, and a missing trait
  still never loses a tree (handout.stet).

Changes:

- **Moving a question loses none, unless it's moved to a branch above it** (arrange.stet). Moving one
  up, asking another first or taking one out can drop questions, and which ones is only tested.
- **Saving or removing a species loses no other species, and saving or removing a trait loses no
  other trait.** Neither replaces or removes one that has changed since its form was opened, and a
  change that's refused changes nothing (edits.stet).
- **After a trait is saved, each label that it kept has the same species,** and is on the same side of
  every question in every season (edits.stet). That the labels saved are the form's, and what
  becomes of a renamed, new or removed state, are only tested.
- **A guide is read just when it's valid, and its saved text reads back as the same guide**
  (guide.stet). It stays valid when its title, species or traits are changed (edits.stet), when a
  question is asked, reworded, moved or taken out, and when an outline is borrowed, finished or
  rebuilt (arrange.stet). That such an edit is accepted, and does what was asked, is only tested.

Where the proofs stop:

- They cover the rules, and not the page around them. It's only tested that the page gives them the
  right guide, season and ticks, and that it draws and saves their answers. That includes the wording
  of a backup line, of the heading, of a warning, and of why a season can't be ticked.
- That no rule panics or runs forever is only tested.
- They take a trait to be missing for the whole walk or not at all. A visitor who takes a backup and
  then finds a fruit may meet a question where nothing fits, and has to go back.
- They take a visitor to compare whole labels. A real one could find the same phrase in both leads,
  as with "red or brown" beside "red". The page warns of that, which is only tested.

### Checked at run time

Before each save, the page checks that the guide is valid, and drops the change if it isn't
(notebook.stet). That covers the handlers, which aren't proved.

### Only tested

These are tested on generated guides, with 1 to 5 traits of 2 to 8 states, any seasons, up to 9
species, any marks, and an outline of up to 14 questions for each season (parks.tests):

- Moving up a question that's in season never leaves a tree with more candidates in that season's
  printed key. If it's out of season, the key stops at the branch that it's moved to, and is empty
  if that's the start. Either way, trees that don't reach that branch end where they did.
- Moving a question across and back restores the outline.
- Removing a trait keeps what the other questions in season told apart, or is refused. That's also
  tested with up to 64 species, on both sides of the limit on questions.
- A species is counted as always named just when the printed key never lists it with another.
- Each backup line, the names that a walk ends with and their order, and the third score are those
  of a slow model, which tries every tree of a species for the score (backup_model.tests).
- Marking changes no branch's species or status, neither of the first two scores, and nothing about
  the suggestions but that dependable ones move ahead.
- Ticks change nothing in a key but its backups, which are the slow model's for the traits that all
  its seasons show. With no tick, it's the season's own key.
- Finishing leaves no unfinished branch that a visitor can reach.
- However a trait's rows are retyped, removed and added, the saved states have the form's order and
  spelling, and the species and sides that "Changing a trait's states" gives them. Each state that
  species lose is reported, with their number, and no other is.
- After any series of edits to an opened file, the guide can be saved and read back.

These are tested by examples:

- Which questions are kept when one is asked first or taken out, or an outline is borrowed.
- That a tab which missed another's save doesn't erase it. Two saves at the same moment can still
  lose one, since a browser has no lock on its storage.
- That a file from before traits could be marked opens with none marked (older_sample.json).
- When ticks are kept and cleared, and that they change no outline or score (ticks.tests).
- That each panel and Print show the right warnings about blanks, in every season of four generated
  guides, against a slow model (blanks.tests).
- That lifting a question shifts no row, and that a swipe or a drag that ends where it began changes
  nothing, in generated windows from 330 to 1460 px wide (slips.tests). Touch is only emulated.
- The rest of the suggestions' order, the counts of steps, and the advice on lookalikes.
- All that the page draws, saves and does when it's clicked, typed in or dragged.

## What the brief left open

- **Each season has its own outline,** since a winter key is a different shape from a summer one.
  A season can start from another's questions.
- **A question of your own may be out of season.** It's flagged, and the printed key stops short of
  it, with all the species that got that far. The branches under it are faded and aren't printed,
  but still get suggestions, from traits in season.
- **Labels that read alike get a warning,** such as "red or brown" beside "red", in two leads or in
  two groups of a backup line. They can still be saved and printed.
- **Lookalikes** are species on one branch, no two of which are always told apart by a trait in
  season. A question that would only sometimes help is still offered, and says so.
- **Answers add up.** A second question about a trait is only about the states that are left, and
  an answer lists only the states that its species could show.
- **Common trees take few steps** because suggestions try to halve the trees that visitors meet,
  counting abundant, common, occasional and rare as 27, 9, 3 and 1. This looks one question ahead,
  so the key may not be the shortest possible.
- **The order of suggestions.** Those whose answers both rule out a species come first. Within that
  group, and within the rest, dependable traits lead. After that, traits that are known for more of
  a branch's species come first, even if the one unknown is a rare tree's, and then those that halve
  the trees best. Finishing and rebuilding follow this order.
- **Asking a question first, moving one up, or taking one out** keeps only those under it that are
  in season and still divide the species, alone or with a later question about the same trait.
  Removing a trait takes out its questions in the same way. The page says so when a question is no
  longer asked anywhere in the part that was rearranged.
- **A guide that can't be read isn't repaired.** The latest one is offered as a file, just as it was.
- **Try it** starts over whenever the season or its key changes.
- **Limits.** A trait has 2 to 8 states, and a season up to 500 questions. A change that would
  need more is refused as a whole, even finishing the key or removing a trait. With 150 species and
  30 traits, a change to a finished key took 0.2 to 0.4 s in the built page, with or without marks,
  and finishing it 1 to 3 s. A chain of 500 questions that rule out none of those species is far
  slower: a minute for a change, or over three if their trait is marked. While a season is ticked,
  the backups are worked out twice. That adds little to a finished key, but can nearly double the
  time for such a chain.

## The code

site/src/rules has the rules, with no vars or views. There, specimen, written, telling, reading,
fallback and valid are only for claims, and aren't built. The page's state is in site/src, starting
with notebook.stet, and its views are in site/src/views.

It uses Stet's look, tree view, data table, dragging, undo, tabs, menus, popover, dialogs, toasts,
tooltips, shortcuts, icons and file button. It leaves these parts:

- The tree view's `movable`, and extra/sortable's lists, offer places between rows. Here a question
  has exactly two answers, and can only go onto a branch.
- extra/panes: the branch's panel has to drop below the outline on a phone, and needs no resizing.
- MultiSelect and the data table's grid: a trait has at most eight states, which are quicker to tick
  than to type.
