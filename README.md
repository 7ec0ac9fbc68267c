# The Speckled Popcorn Patch

A web page where you breed ornamental popcorn with jumping genes. A movable piece of DNA blocks this
corn's color gene until it jumps away, so each kernel's patches, streaks and freckles record when
that happened as it grew.

It's written in Stet, and paints on 2D canvases. Stet's pages are experimental, and this one has
only been tried in Chromium.

    stet run --watch    # serves it at http://127.0.0.1:8080, with Node 22.15 or later
    stet test --scripts # the page tests need Chromium, and the scripts in test/ need Python too
    stet prove

## How to play

- **Bench.** Drag the ear to turn it. Magnify it with the buttons, a pinch, or Ctrl and the wheel.
  Choose a kernel, by a click or the arrow keys, to put it under the lens. There you can read any
  mark, or test your eye. Replay the whole ear's growth cell by cell, save the kernels that you want
  to plant, and pop the leftovers.
- **Garden.** Plant up to six kernels, bag their ears, carry pollen from tassel to silks, and
  harvest. One of Gran's plain packets hides the activator, the gene that sets off the jumping.
  Which one differs from garden to garden.
- **Ribbons** has seven things to breed for, and **Notebook** explains the genetics. A note at the
  top of the page suggests what to try next.
- **Stud book** traces each line, and says what has been shown of its genes. Rename a kernel there.

The bench opens on the rack's first ear, or on Gran's if the rack is empty. Gran's ear is there to
look at, and can't be planted or popped. In the tin, the packets stay in reach however many kernels
are saved, and messages keep clear of the Plant buttons.

The garden is saved in the browser, and every tab shares it. A press does nothing, and says so, if
another tab has changed the garden since this one showed it or asked about it. If the save can't be
read, the page says so and offers a new garden. The first change to that replaces the old save, and
keeps its text in the browser's storage as `garden.unread`.

If the browser restarts its graphics, every picture comes back by itself, and nothing else changes.
The rack's ears take turns at that, starting with those in view.

### The replay

- The ear and the lens show one moment, and each kernel on the ear has just the color that the lens
  would show for it then. Every control of the replay moves both, and "Test my eye" ripens both. The
  ear has a play button of its own, so that it's in view on a phone.
- A line under the ear counts the kernels that show color, on the far side too. Saved kernels are
  empty sockets, and are in neither number. A cob has no such line if it grew no kernels, or if all
  of them have been saved.
- Turning, magnifying, lighting up a father, choosing a kernel and saving seed keep the moment, and
  don't stop the replay. An ear comes to the bench ripe and paused, also after a reload or a visit to
  another screen.
- The rack, tally, tin, stove, ribbons and each kernel's description go by the ripe kernel. A replay
  never changes the garden.

### The lens's hint

On the bench, a sentence under the lens says what a kernel's pattern tells of the activator. For a
freckled kernel, **three doses is only a guess,** since one or two can also give only late jumps.
Where the stud book now says that its mother, or its own father, lacks the activator, the lens puts
the freckles down to chance instead. Otherwise it makes the guess, even if hidden genes would tell
more.

### The quiz

"Test my eye" asks in which round a mark's blocker jumped, and only the exact round is right. Cells
are what count: one for round 10, and twice as many for each round earlier. While it asks, and once
it's answered, the mark is shown enlarged beside the whole kernel, where up to 16 cells can be
counted by eye. Only its own cells have walls and their full color there. A small mark whose cells
are slivers is also stretched sideways. That picture is always of the ripe mark, even if the replay
is moved.

The page scrolls to show the enlarged mark, the question and its buttons together, and does so again
if the phone is turned before you answer. On a phone that's on its side, the question and then the
feedback are beside the pictures.

### The stud book

- A kernel gets an entry when it's saved, and keeps it as a plant. A packet's plant gets one at
  harvest, named like "Moonshine, summer 2". Gran's ear gives none.
- The list is newest first, and a harvest's plants are in the order of their plots. The search goes
  by an entry's own name, and not by its parents'.
- An entry has its pedigree back to the great-grandparents, and the saved kernels that it mothered
  or fathered. Pressing one of those, or a kernel in the tin, opens its entry. A saved kernel is
  under the lens there, and a harvested plant shows its ear's title and tally.
- A pedigree names the very plant that bore each kernel, and the one whose pollen fathered it.
  Nothing but starting over changes that, or a recorded tally. So popping loses nothing from the
  book, and starting over warns that it empties it.

Each entry says "Carries", "Lacks" or "Not known" of the blocked gene and of the activator, with a
reason for the first two. The tin has the same findings. They go by looks and parentage alone, are
never false, and are never taken back. Just these rules are used, until nothing more follows, on
saved kernels and on every kernel of every harvested ear:

1. Sleeping Pearl carries the blocked gene, gives it to every child, and lacks the activator. The
   other packets lack the blocked gene.
2. A packet and all of its plants share their findings. Once one packet carries the activator, the
   others lack it.
3. A marked kernel carries both genes. Being plain proves nothing.
4. A broad patch, or a solid kernel, shows that the father carries the activator.
5. If a kernel carries a gene that one parent lacks, the other carries it. If its parents are one
   plant, or from one packet, they carry it.
6. A kernel lacks a gene that both of its parents lack.

A garden from before the book opens with nothing lost. Its book starts with the tin's kernels and
every plant that the rack's ears name, and whatever the save doesn't tell reads "Not recorded". A
tin kernel whose ear has gone keeps its parents' names, unlinked. Those names still count toward
the findings, since a name tells the packet or the kernel, if not the summer. The save doesn't tell
when a kernel was saved, so each is listed as if that were as late as it could have been. The old
save is only replaced at the garden's next change. From then on, a tab that still has an earlier
release says that it can't read the garden, and should be reloaded.

### Names

The page names each kernel as it's saved. "Rename", in its entry, changes that as often as you like,
whether it's in the tin, growing, grown or popped. Packets and their plants can't be renamed.

- A kernel and its plant go by the new name on every screen, and the search no longer finds the old
  one. Renaming changes no kernel's looks, no cross and no entry's place in the list. So a search
  is cleared if it found the entry only by its old name.
- Spaces at either end are dropped, and then a name has 1 to 24 characters. A letter with its
  accents counts as one. A name of nothing but spaces, invisible characters and U+2800, the empty
  braille cell, is refused as blank.
- **No two kernels share a name,** so one is refused if another kernel goes by it, even one that was
  grown or popped. So is a name that a packet's plant could have, such as "Moonshine", "Moonshine 2"
  or "Moonshine, summer 1". A name that a kernel has given up is free for another.
- The page's own words are refused too: "itself", "2 plants" to "6 plants", "Its own pollen", "Wind
  pollen", "Empty plot", "Not recorded", "Gran's last ear", "Harlequin" and "Ember". A longer name
  that contains one is fine.
- Capitals, invisible characters and the number of spaces between words don't make a name different.
  Four apostrophes count as one, in a name and in the search: U+0027 ('), U+2018 (‘), U+2019 (’) and
  U+02BC (ʼ). **Other look-alikes aren't caught,** such as a prime for an apostrophe, or a Cyrillic
  "о" for a Latin one.
- A garden that already has a name that would now be refused keeps it, until you rename that kernel.
- A name in a right-to-left script reads in the direction of its own first letter, and the words
  around it keep their order. What's saved and searched is just what was typed.
- Save seed passes over a name that you've already given to a kernel.
- A refusal says why and changes nothing, and you can try again.

## What the owner has settled

- **Marks stay where they are.** A mark's cells tell its round exactly, and its area only roughly,
  since cells are drawn from about a third to twice their average size.
- **The whole ear replays,** and not just the kernel under the lens.
- **No jump is inherited,** so no line can become solid for good.
- **A garden has no backup.** It has no export, and nothing on the page brings back `garden.unread`.
  It's lost if the browser's storage is cleared. A browser that's killed can lose its last minute of
  saves, and if two tabs save within a few milliseconds, one change may be lost.
- **"No pollen yet" is allowed as a name,** though the page also puts those words on a bagged ear.
- **The note at the top goes on suggesting fine freckles,** whatever their parents are. Only the
  lens's hint goes by the stud book.

## Known limits

- **A long rack is slow to show its far end.** Its pictures are painted in turn, so with 118 ears
  the last one comes after 14 seconds, even if you scroll to it at once.
- **A long rack doesn't return to the chosen ear.** When you come back to the bench the rack is at
  its start, so that ear may be far out of view.
- **A search keeps the list's scroll position.** From the end of a long stud book, it opens on the
  oldest matches, and the newest are out of view above them.
- **Going back to the release from before renaming loses the names that you chose.** That release
  shows the page's own names, and drops yours without warning as soon as it changes the garden. A
  tab that was already open on it did no harm when that was tried, and said that it couldn't save.

## The rules that it keeps

These are proved of every kernel and every cross:

- **A kernel's colored cells are exactly the descendants of the cells where the blocker left.** No
  patch starts inside another, and an earlier jump has more descendants than a later one.
- **Nothing jumps in a kernel without the activator,** or without a blocked color gene.
- **Each kernel has one pollen parent.** All of its genes come from its mother and from the one
  father that it names, so a neighbor's father can never speckle it.
- A broad patch means that the activator came in the pollen alone, and a streak that it came from
  just one parent. When the lens says either of those, it's true.
- **The lens never hints at three doses where the stud book rules them out.** A freckled kernel is
  put down to chance just when its mother or its own father has been shown to lack the activator,
  and gets the hint otherwise. The sentence goes by nothing but the kernel's pattern, its parents'
  names and the findings. That the bench hands it the right ear and findings is only tested.
- A skin that's handed to a painting, the lens or the tally is the one that its kernel's genes grew.
- At every moment of a replay, the jumps that a kernel on the ear is painted from are exactly those
  so far, and their descendants are exactly the living cells that the lens colors. The count under
  the ear is of just the kernels that have such a cell and haven't been saved. That the page gives
  the ear, the count and the lens the same moment is only tested.
- The list of cells that the quiz enlarges is exactly its jump's ripe descendants: one for round 10,
  and twice as many for each round earlier. Painting them is only tested.

And these of every garden:

- Sowing, bagging, dusting and brushing off do just that, to that one plot. Pulling up a plant also
  takes its pollen off the other ears, and leaves them otherwise as they were.
- A bagged ear gets all the pollen that was carried to it, and no other. An open ear gets some from
  every plant.
- At harvest each plant gives exactly one ear, which records truly whether it was bagged. The bed is
  cleared, the kernels that were planted leave the tin, and the other kernels, ears and ribbons
  stay.
- The kernel that goes in the tin is the one that was chosen, and it can't be picked again.
- A plant has the genes of the packet or the saved kernel that was chosen, and a kernel that's
  growing can't be planted again or popped.
- Popping an ear or a saved kernel removes that one alone.
- The page can tell every ear on the rack from the others and from Gran's, and every kernel in the
  tin from the others there. A saved garden that breaks this counts as unreadable.
- A harvest gives no ribbon that has been won before. The kernel on show is a speckled one, from an
  ear of the plant and the summer that the ribbon names.
- Until you win best in show, the note at the top sends you back to the packets only if you have no
  speckled kernel, and tells you to work with one only if you have.

The rules for the stud book and for renaming share one gap. The book knows a kernel by the name that
Save seed gave it, and **it's only tested that Save seed never gives a grown or popped kernel's name
a second time.** If it did, the book would take the two kernels for one, and mix up their findings,
tallies and names. Apart from that, these are proved of the stud book:

- **No "Carries" or "Lacks" is false** in a garden that has had its book from the start. The book
  records only what the real genes grew, and its rules draw nothing false from that. For a garden
  from before the book, this is only tested.
- **No finding is taken back,** and no step but starting over changes or drops a kernel's recorded
  parents or a plant's tally.
- The book shows all that follows from its rules, and no more. They go by looks and parentage, and
  never see a hidden gene. That they're the six rules above is only tested.
- A saved kernel is recorded as the one that was chosen, with its own mother and father and the
  summer of its ear. A harvest records each plant, with a tally that counts its kernels by their own
  fathers and skins.
- Every saved kernel and every packet's harvested plant has an entry. Plants of one name from
  different summers have different entries, and an entry never has another plant's tally. That the
  pedigree and the children then lead to the right entries is only tested.

And these of renaming:

- **Renaming changes what one kernel is called, and nothing else in the garden.** So it can't change
  a kernel's looks, a cross, a bag, a pedigree or a tally. A refused name changes nothing.
- The new name is what was typed, less the spaces at its ends, and has 1 to 24 characters.
- **No two kernels in the stud book go by the same name.** What's proved is that a name that you
  choose is never exactly another kernel's, whatever is renamed or saved later. Refusing a name
  that only looks like a kernel's, as by its apostrophes, is only tested. So is refusing one that a
  packet's plant could have, that's the page's own words or that shows nothing, and accepting every
  other name.
- No packet's plant is renamed.

It's also proved that the buttons for starting over and for popping a saved kernel do nothing
without a yes. That proof takes Stet's experimental model of a page on trust. It's only tested that
an ear's leftovers aren't popped until you light the stove, and that a press or a yes does nothing
once another tab has changed the garden.

The proofs stop at the screen. They don't say what's painted, or that a button passes on the plot,
ear or kernel that it's beside. So these are only tested:

- How often jumps happen; Mendel's ratios; and how the wind and the brush share an ear between its
  fathers.
- The drawings. Tests check that a cell's outline holds its descendants and no others. They compare
  sample pixels with the cells that should be colored, on Gran's ear and grown ones, the rack, the
  lens, the family tree, and the portraits in the tin, at the fair and in the notebook. Gran's ear
  and the lens are also compared in mid-replay. In the pan they only see that the leftovers are
  there.
- That the pictures come back. A script crashes Chromium's graphics on each screen, in a quiz and at
  the stove, and compares every canvas's pixels before and after.
- What keeps a replay's moment and what ripens it, and that replaying leaves the saved garden alone.
- That the quiz's cells can be counted. Tests count them from the pixels, on a phone too, and check
  that every mark that a kernel could have fits the picture, with room for each cell if it has up to
  16.
- That the enlarged mark is in view with the question, and then with the feedback, on phones of eight
  sizes that are on their sides.
- That a click chooses the kernel or the cell that's painted there, and that the ear follows a drag,
  a pinch and a flick. A plain wheel scrolls the page, and leaves the ear alone.
- The page's figures and controls, the father that the lens names, which ears deserve each ribbon,
  saving, a save that can't be read, and two tabs that share a garden.
- That a garden from the first release still opens, and grows the same kernels, and what an older
  garden's book starts with.
- The stud book's order and search, what it says became of a kernel, the words of its findings and
  reasons, its portraits and its lens, and that it can be read on a phone and by the keyboard.
- **That a kernel goes by the same name on every screen.** A test reads the bench, the garden, the
  ribbons, each entry and the questions about a garden before and after renaming, and compares them.
  Others cover the question that asks for a name, the search, and the widest name on a phone.
- That no name reorders the words around it. A script reads where each character is drawn, on each
  screen that shows a name, with Hebrew, Arabic and stray direction marks.
- That the bench opens on the rack's first ear, that the packets stay on the screen, and that no
  message can cover a Plant button.
- That a garden of 50 summers is saved and opens again, and draws only the rows in view.
- That when one tab starts over, the others drop the old garden's pictures, and that a cold stove
  closes when another tab changes its ear.
- That the stove asks the speaker for notes with Sound on, and for none with it off.
- That a gardener who goes by looks alone can win best in show, in six gardens.

What the browser plays for a note, magnifying with Ctrl and the wheel, and the tally's color in dark
mode have no tests. Speed was measured by hand, in Chromium on a desktop. A garden of 50 summers is
about 300 KB, and its book comes up in about 30 ms. Planting, dusting and saving seed each take up
to 10 ms longer there than in a new garden. Renaming takes about 35 ms there, even with all 200 of
its kernels renamed.

## Where it's simpler than real corn

A skin has 1,024 cells, which grow in ten even rounds. There are four genes, none of them linked.
The blocker only jumps in a kernel's skin, so a jump is never inherited, and there's no working
color gene to plant: all color comes from a jump in that very kernel. As in real corn, the skin has
two sets of genes from the ear and one from the pollen, and more activator makes the jumps later.
The odds themselves were chosen to be readable.

## The code

In site/src:

| | |
|-|-|
| rules/ | Genes, cells, ears, the bed and the garden, with their claims. Start at skin.stet |
| rules/book.stet, entries.stet, findings.stet, truth.stet | The stud book: what's written, how it's read, what follows from it, and why that's true |
| rules/nicknames.stet, direction.stet | The names that a gardener chooses, which of them won't do, and how they're set among other words |
| shapes/ | Where cells, kernels and popcorn are, with no browser in it |
| paint/ | The canvas paintings |
| views/ | The markup, its styles and the page tests |
| gardener.stet, bench.stet, reader.stet, screens.stet | The page's state |

The scripts in test/ drive the built page in Chromium, for what a page test can't do or see.

An ear is saved as its parents and a seed, and its kernels are grown again from those. So a change
to the dice or to the odds would change the ears that people have saved. gardener.tests guards
against that with golden/first-release.json, which should never be made afresh. The stud book's
records are saved with the garden, and its findings are worked out from them.

The compiler checks that only `gardener.confirm` opens a confirm dialog, and that only
`gardener.change` saves the garden. Those two refuse a garden that another tab has changed. It also
checks that a painting gets its fresh pen through `pen.keep_painted`, which paints it again after a
graphics restart.

Every record knows a kernel by its `GivenName`, the one that the page picked, which never changes.
A gardener's own name for it is a nickname, which is kept apart. So whatever shows a name looks
it up by `gardener.nicknames.name_of`, and gets a `Name`. Putting that in a string isolates it if it
runs from right to left, and `as_typed` is for a field, a search or a label that isn't drawn.

The page uses Stet's look, tabs, dialogs, toasts, icons, data table, gestures and zoom buttons. It
leaves out the `Zoomable` frame, since a drag here has to turn the ear, and the canvas is painted
afresh at each zoom to stay sharp. It leaves out extra/tree_view, since the family tree is a picture
of 2,047 cells and not an outline to open, and widgets/shortcuts, since its few keys belong to the
canvas that has the focus. A pedigree is also a picture that's always open, so it isn't a tree view
either. The book's list isn't a data table, since it has no columns and just one order.
