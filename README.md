# The Speckled Popcorn Patch

This is a web page where you breed ornamental popcorn with jumping genes. A movable piece of DNA,
the blocker, keeps this corn's color gene off until it jumps away. An early jump in a growing kernel
leaves a broad patch, and a late one leaves a speck, so each kernel's marks tell you when its color
came back on. Nothing jumps without a second gene, the activator, and your first job is to find it.

## Start it

You need Stet, and Node 22.15 or later. Run this in the project's folder, and then open
http://127.0.0.1:8080.

    stet run --watch

Stet's pages are experimental, and this one has only been tried in Chromium. Your garden is saved in
the browser as you go.

## Breed a speckled kernel

Gran has left you four packets of plain seed. Sleeping Pearl has the blocked color gene, and one of
the other three hides the activator. Which one differs from garden to garden, so you try all three
at once. The page opens on Gran's last ear, which is only there to look at.

1. Press **Garden**, at the top of the page.
2. In the seed tin, press **Plant** once beside each of the four packets.
3. Under Sleeping Pearl, turn on **Bag the ear**, which keeps the wind's pollen off it.
4. Press **Take pollen** on Miller's Gold, and then **Dust the silks** on Sleeping Pearl. Do the
   same from Moonshine and from Buttercup.
5. Press **Ripen and harvest**. The ear "Sleeping Pearl × 3 plants" comes to the bench, with a
   speckled kernel already under the lens. That kernel's pollen parent has the activator.
6. Press **Save seed**. The kernel is now in the seed tin as Poppy, and you can plant it from
   **Garden**.

From there, the note at the top of the page suggests what to try next. **Ribbons** has seven things
to breed for, **Notebook** explains the genetics, and **Stud book** traces each line.

## What's proved, and what's only tested

The rules in the next three lists are proved, which means that the compiler has checked them for
every case. The proofs stop at the screen, so what's painted and what each button passes on are only
tested.

### Proved of kernels

- **A kernel's colored cells are exactly the descendants of the cells where the blocker left.** No
  patch starts inside another, and an earlier jump has more descendants than a later one.
- **Nothing jumps in a kernel without the activator,** or without a blocked color gene.
- **Each kernel has one pollen parent.** All of its genes come from its mother and from the one
  father that it names, so a neighbor's father can never speckle it.
- A broad patch means that the activator came in the pollen alone, and a streak that it came from
  just one parent. When the lens says either of those, it's true.
- **The lens never hints at three doses where the stud book rules them out,** and gives that hint
  for every other freckled kernel. It goes by nothing but the kernel's pattern, its parents' names
  and the book's findings, so it gives no hidden gene away.
- The skin that's handed to a painting, the lens or the tally is the one that the kernel's genes
  grew.
- At any moment of a replay, the ear is painted from just the jumps so far, and the lens colors just
  their living descendants. The count under the ear is of just the unsaved kernels that have such a
  cell. The cells that the quiz enlarges are exactly the ripe descendants of its jump.

### Proved of the garden

- Sowing, bagging, dusting and brushing off do just that, to one plot. Pulling up a plant also takes
  its pollen off the other ears, and leaves them otherwise as they were.
- A bagged ear gets all the pollen that was carried to it, and no other. An open ear gets some from
  every plant.
- At harvest each plant gives exactly one ear, which records truly whether it was bagged. The bed is
  cleared, the kernels that were planted leave the tin, and the other kernels, ears and ribbons
  stay.
- The kernel that goes in the tin is the one that was chosen, and it can't be picked again. A plant
  has the genes of the packet or the kernel that was chosen.
- Popping an ear or a saved kernel removes that one alone. A kernel that's growing can't be popped
  or planted again.
- The page can tell every ear on the rack from the others and from Gran's, and every kernel in the
  tin from the others there. A saved garden that breaks this counts as unreadable.
- A harvest gives no ribbon that has been won before. The kernel on show is a speckled one, from an
  ear of the plant and the summer that the ribbon names.
- Until you win best in show, the note at the top sends you back to the packets only if you have no
  speckled kernel, and tells you to work with one only if you have.
- The buttons for starting over and for popping a saved kernel do nothing without a yes. That proof
  takes Stet's experimental model of a page on trust.

### Proved of the stud book and of names

These share one gap. The book knows a kernel by the name that Save seed gave it, and **it's only
tested that Save seed never gives a grown or popped kernel's name a second time.** If it did, the
book would take the two kernels for one.

- **No "Carries" or "Lacks" is false** in a garden that has had its book from the start. The book
  shows all that follows from its rules and no more, and they never see a hidden gene.
- **No finding is taken back,** and no step but starting over changes or drops a kernel's recorded
  parents or a plant's tally.
- A saved kernel is recorded with its own mother and father, and the summer of its ear. A harvest
  records each plant, with a tally that counts its kernels by their own fathers and skins.
- Every saved kernel and every packet's harvested plant has an entry. Plants of one name from
  different summers have different entries, and an entry never has another plant's tally.
- **Renaming changes what one kernel is called, and nothing else in the garden.** The new name is
  what was typed, less the spaces at its ends, and has 1 to 24 characters. A refused name changes
  nothing, and no packet's plant is renamed.
- **No two kernels in the stud book go by exactly the same name,** whatever is renamed or saved
  later.

### Only tested

Everything else under [The rules in detail](#the-rules-in-detail) is at most tested. These are the
parts that you might take to be proved:

- **Chance.** Tests check how often jumps happen, Mendel's ratios, and how the wind and the brush
  share an ear between its fathers. They follow the six steps above with the activator in each
  packet, and win best in show by looks alone in six gardens.
- **Pictures.** Tests compare sample pixels with the cells that should be colored, on the ear, the
  rack, the lens, the family tree, the portraits and the cold pan, and count the quiz's cells from
  its pixels. Of the popcorn they only see that there's a heap. A script crashes Chromium's graphics
  on each screen, and compares every canvas before and after.
- **Smoothness.** A script counts the steps of JavaScript in each frame of each animation, and fails
  if one takes over 500,000. The count doesn't depend on the machine's speed. It leaves out the
  browser's own drawing, and what a press does before the first frame.
- **Controls.** It's only tested that a press acts on the plot, ear or kernel that it's beside, and
  that an ear's leftovers aren't popped until you light the stove. The same goes for the bench
  giving the ear, the count and the lens one moment, and giving the hint the right ear and findings.
- **The book and the fair.** Tests check that the book's rules are the six below, that an older
  garden's findings are true, and that a pedigree leads to the right entries. They also check which
  ears deserve each ribbon.
- **Names.** Apart from a wrong length or another kernel's exact name, which names are refused and
  which are taken is only tested. So is a kernel's going by one name on every screen. A script reads
  where each character of a right-to-left name is drawn.
- **Saving.** Tests cover two tabs, a save that can't be read, a garden of 50 summers, and gardens
  that earlier releases saved, whose ears still grow the same kernels.

What the browser plays for a pop, magnifying with Ctrl and the wheel, and the tally's color in dark
mode have no tests. Frame rates and other timings are only measured by hand.

## The rules in detail

### The bench and the garden

The bench opens on the rack's first ear, or on Gran's if the rack is empty. Gran's ear can't be
planted or popped. Drag an ear to turn it, and magnify it with the buttons, the plus and minus keys,
a pinch, or Ctrl and the wheel. A plain wheel scrolls the page. Choose a kernel, by a click or the
arrow keys, to put it under the lens, where you can read any of its marks.

Once you've saved the kernels that you want, you can pop the leftovers on the stove. Its Sound
switch stays as you left it. A bare cob is composted instead, and counts as nothing popped.

The bed holds six plants. In the tin, the packets stay in reach however many kernels are saved, and
messages keep clear of the Plant buttons.

If the browser restarts its graphics, every picture comes back by itself, and nothing else changes.
The rack's ears take turns at that, starting with those in view.

### The replay

- The ear and the lens show one moment, cell by cell, and each kernel on the ear has just the color
  that the lens would show for it then. Every control of the replay moves both, and "Test my eye"
  ripens both. The ear has a play button of its own, so that it's in view on a phone.
- A line under the ear counts the kernels that show color, on the far side too. Saved kernels are
  empty sockets, and are in neither number. A cob with no kernels on it has no such line.
- Turning, magnifying, lighting up a father, choosing a kernel and saving seed keep the moment, and
  don't stop the replay. An ear comes to the bench ripe and paused, also after a reload or a visit
  to another screen.
- The rack, tally, tin, stove, ribbons and each kernel's description go by the ripe kernel. A replay
  never changes the garden.

### The lens's hint

On the bench, a sentence under the lens says what a kernel's pattern tells of the activator. For a
freckled kernel, three doses is only a guess, since one or two can also give only late jumps. Where
the stud book now says that its mother, or its own father, lacks the activator, the lens puts the
freckles down to chance instead.

### The quiz

"Test my eye" asks in which round a mark's blocker jumped, and only the exact round is right. Cells
are what count: one for round 10, and twice as many for each round earlier. While it asks, and once
it's answered, the mark is shown enlarged beside the whole kernel, where up to 16 cells can be
counted by eye. Only its own cells have walls and their full color there. A small mark whose cells
are slivers is also stretched sideways. That picture is always of the ripe mark, even if the replay
is moved.

The page scrolls to show the enlarged mark, the question and its buttons together, and does so again
if the phone is turned before you answer. On a phone that's on its side, the question and then the
feedback are beside the pictures.

### The stud book

- A kernel gets an entry when it's saved, and keeps it as a plant. A packet's plant gets one at
  harvest, named like "Moonshine, summer 2". Gran's ear gives none.
- The list is newest first, and a harvest's plants are in the order of their plots. The search goes
  by an entry's own name, and not by its parents'.
- An entry has its pedigree back to the great-grandparents, which names the very plants that were
  the parents. It also has the saved kernels that it mothered or fathered. Pressing one of those, or
  a kernel in the tin, opens its entry. A saved kernel is under the lens there, and a harvested
  plant shows its ear's title and tally.
- Popping loses nothing from the book. Starting over empties it, and warns you of that.
- The book can be read on a phone and by the keyboard, and a long list draws only the rows in view.

Each entry says "Carries", "Lacks" or "Not known" of the blocked gene and of the activator, with a
reason for the first two. The tin has the same findings. They go by looks and parentage alone. Just
these rules are used, until nothing more follows, on saved kernels and on every kernel of every
harvested ear:

1. Sleeping Pearl carries the blocked gene, gives it to every child, and lacks the activator. The
   other packets lack the blocked gene.
2. A packet and all of its plants share their findings. Once one packet carries the activator, the
   others lack it.
3. A marked kernel carries both genes. Being plain proves nothing.
4. A broad patch, or a solid kernel, shows that the father carries the activator.
5. If a kernel carries a gene that one parent lacks, the other carries it. If its parents are one
   plant, or from one packet, they carry it.
6. A kernel lacks a gene that both of its parents lack.

### Names

The page names each kernel as it's saved, and passes over any name that you've given to a kernel.
"Rename", in a kernel's entry, changes its name as often as you like, whether it's in the tin,
growing, grown or popped.

- A kernel and its plant go by the new name on every screen, and the message that it was saved goes
  if that's still showing. Its entry keeps its place in the list. The search no longer finds the old
  name, and is cleared if it found the entry only by that.
- A letter with its accents counts as one of a name's 24 characters. A name of nothing but spaces,
  invisible characters and U+2800, the empty braille cell, is refused as blank.
- A name is refused while another kernel goes by it, even one that was grown or popped, and is free
  again once that kernel gives it up. No kernel can have a name that a packet's plant could have,
  such as "Moonshine", "Moonshine 2" or "Moonshine, summer 1".
- The page's own words are refused too: "itself", "2 plants" to "6 plants", "Its own pollen", "Wind
  pollen", "Empty plot", "Not recorded", "Gran's last ear", "Harlequin" and "Ember". A longer name
  that contains one is fine.
- Capitals, invisible characters and the number of spaces between words don't make a name different.
  Four apostrophes count as one, in a name and in the search: U+0027 ('), U+2018 (‘), U+2019 (’) and
  U+02BC (ʼ). Other look-alikes aren't caught, such as a prime for an apostrophe, or a Cyrillic "о"
  for a Latin one.
- A refusal says why, and you can try again. A garden that already has a name that would now be
  refused keeps it, until you rename that kernel.
- A name in a right-to-left script reads in the direction of its own first letter, and the words
  around it keep their order. What's saved and searched is just what was typed.

### Saving

Every tab shares the garden. If another tab has changed it since this one showed it or asked about
it, a press or a yes does nothing, and the page says so. A cold stove closes when another tab
changes its ear, and when one tab starts over, the others drop the old garden's pictures.

If the save can't be read, the page says so and offers a new garden. The first change to that
replaces the old save, and keeps its text in the browser's storage as `garden.unread`.

A garden from before the stud book opens with nothing lost. Its book starts with the tin's kernels
and every plant that the rack's ears name, and whatever the save doesn't tell reads "Not recorded".
A tin kernel whose ear has gone keeps its parents' names, unlinked. Those names still count toward
the findings, since a name tells the packet or the kernel, if not the summer. The save doesn't tell
when a kernel was saved, so each is listed as if that were as late as it could have been. The old
save is only replaced at the garden's next change. From then on, a tab that still has a release from
before the book says that it can't read the garden, and should be reloaded.

### Where it's simpler than real corn

A skin has 1,024 cells, which grow in ten even rounds. There are four genes, none of them linked.
The blocker only jumps in a kernel's skin, and there's no working color gene to plant, so all color
comes from a jump in that very kernel. As in real corn, the skin has two sets of genes from the ear
and one from the pollen, and more activator makes the jumps later. The odds themselves were chosen
to be readable.

## What the owner has settled

- **Marks stay where they are.** A mark's cells tell its round exactly, and its area only roughly,
  since cells are drawn from about a third to twice their average size.
- **The whole ear replays,** and not just the kernel under the lens.
- **No jump is inherited,** so no line can become solid for good.
- **A garden has no backup.** It has no export, and nothing on the page brings back `garden.unread`.
  It's lost if the browser's storage is cleared. A browser that's killed can lose its last minute of
  saves, and if two tabs save within a few milliseconds, one change may be lost.
- **"No pollen yet" is allowed as a name,** though the page also puts those words on a bagged ear.
- **The note at the top goes on suggesting fine freckles,** whatever their parents are. Only the
  lens's hint goes by the stud book.

## Known limits

- **A long rack is slow to show its far end.** Its pictures are painted in turn, so with 118 ears
  the last one comes after 14 seconds, even if you scroll to it at once.
- **A long rack doesn't return to the chosen ear.** When you come back to the bench the rack is at
  its start, so that ear may be far out of view.
- **A search keeps the list's scroll position.** From the end of a long stud book, it opens on the
  oldest matches, and the newest are out of view above them.
- **Going back to the release from before renaming loses the names that you chose.** That release
  shows the page's own names, and drops yours without warning as soon as it changes the garden. A
  tab that was already open on it did no harm when that was tried, and said that it couldn't save.
- **An old garden is a little slower than a new one.** One of 50 summers is about 300 KB. In
  Chromium on a desktop, its book comes up in about 30 ms, and renaming takes about 35 ms. Planting,
  dusting and saving seed each take up to 10 ms longer than in a new garden.

## The code

`stet prove` checks the proofs, and `stet test --scripts` runs the tests. The page tests need
Chromium. The scripts in test/ need Python too, and drive the built page for what a page test can't
do or see.

| In site/src | What's there |
|-|-|
| rules/ | Genes, cells, ears and the bed, with their claims. Start at skin.stet |
| rules/garden.stet, garden/ | All that's saved, and the steps that change it |
| rules/book.stet, entries.stet, findings.stet, truth.stet | The stud book: what's written, how it's read, what follows from it, and why that's true |
| rules/names.stet, nicknames.stet, direction.stet | The two types of name, which names won't do, and how one is set among other words |
| words/ | The sentences that are made from the rules. They read none of the page's state |
| shapes/ | Where cells, kernels and popcorn are, with no browser in it |
| paint/ | The paintings, on 2D canvases |
| views/ | The markup, its styles and the page tests |
| gardener.stet, bench.stet, reader.stet, screens.stet | The page's state |
| helpers/ | What the tests share: gardens, presses and pixels |

**To show a name,** look it up first. Every record has a `GivenName`, which the page picked and
which never changes. `gardener.nicknames.name_of` turns that into a `Name`, which is what the kernel
goes by. Putting a `Name` in a string isolates it if it runs from right to left, and `as_typed` is
for a field, a search or a label that isn't drawn.

**To add a picture,** paint it through `pen.keep_painted`, which paints it again after a graphics
restart. One that copies many kernels can use `sprite_picture`, which does that for you.

**To animate something,** keep whatever is slow and stays the same, such as an ear's grown kernels,
in a live value of its own. A view's markup and a helper's arguments are all worked out again when
anything that they read changes. Add the animation to test/frame_work.py.

**To change the garden or ask a question,** go through `gardener.change` or `gardener.confirm`,
which refuse a garden that another tab has changed. The compiler checks that nothing else saves the
garden or opens a confirm dialog.

**Leave the dice and the odds as they are.** An ear is saved as its parents and a seed, and its
kernels are grown again from those, so a change would alter the ears that people have saved.
gardener.tests guards against that with the gardens in golden/, which should never be made afresh.
The stud book's records are saved with the garden, and its findings are worked out from them.

The page uses Stet's look, tabs, dialogs, toasts, icons, data table, gestures and zoom buttons. It
leaves out the `Zoomable` frame, since a drag here has to turn the ear, and the canvas is painted
afresh at each zoom to stay sharp. It leaves out extra/tree_view, since the family tree is a picture
of 2,047 cells and not an outline to open, and widgets/shortcuts, since its few keys belong to the
canvas that has the focus. A pedigree is also a picture that's always open, so it isn't a tree view
either. The book's list isn't a data table, since it has no columns and just one order.
