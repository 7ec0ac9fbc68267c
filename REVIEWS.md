# Reviews

## 2027-01-09, at 40cec3c

One small bug, in which names are refused. I found no wrong kernel, tally, pedigree or finding, and
no panic.

### What I tried

All of it was on the built page, in Chromium.

- Three gardens of 13 summers, played at random with real clicks, 390 to 1,280 pixels wide, with
  renaming, popping and reloads. Their kernels, tallies, counts in mid-replay, pedigrees, children,
  findings and names agreed with a separate model, in about 1,800 comparisons.
- Over 50 odd names, and searches for them: emoji, other scripts, control characters, markup, and
  the page's own words. Swapping names, and renaming in the first release's garden.
- Double clicks, two tabs, starting over under an open question, a save that's cut short, and
  storage that's full or blocked.
- The quiz in mid-replay, Ctrl with the wheel, the keyboard in a long book, and widths from 320 up.
- 50 summers with no ear popped and nearly 600 kernels saved. That's 960 KB, and a harvest takes
  0.2 s.

I didn't try sound, touch, another browser or a killed one.

### Bug

1. **Some kinds of apostrophe do make a name different,** so two kernels, or a kernel and a packet,
   can go by one name.
   - **Input.** Save two kernels. Rename one `Rock 'n' Roll`, and the other `Rock ‘n’ Roll`, which is
     how smart punctuation types it (U+2018, then U+2019). Or rename a kernel `Millerʼs Gold`
     (U+02BC) or `Miller‘s Gold` (U+2018).
   - **Right answer.** The second name is refused, as `Rock ’n’ Roll` is, and so are the last two, as
     `Miller's Gold` is. README.md says that "the kind of apostrophe" doesn't make a name different.
   - **What it did.** It took them all. A search for either Rock finds both. Planting the packet and
     the kernel gives two plots that read "Miller’s Gold" and "Millerʼs Gold".

### For the owner to decide

- **A rollback loses every name that the gardener chose, with no warning.** Rename Poppy "Tiger Lily",
  load the release from before renaming, and plant anything. Back on this release it's Poppy again,
  and the page has no way to bring the name back. README.md warns of this for an old tab. A tab that
  was already open did no harm when I tried it: it said that it couldn't save.
- **A kernel can be named with the page's own words.** Call one "itself", and dust a bagged Moonshine
  from it. The rack reads "Moonshine × itself", just as for a selfed ear. "Its own pollen", "Not
  recorded" and "Gran’s last ear" are taken too, as are "Ember" and "Harlequin", the parents of
  Gran's ear. So is a name that shows nothing, such as U+2800.
- The gaps that you've settled are as README.md says. Of two tabs that planted in the same
  millisecond, one change was lost with no message, 10 times out of 10. A save that's cut short is
  kept as `garden.unread`, and the page can't restore it.

### What the claims permit

Nothing proves that Save seed never gives a new kernel the name of a grown or popped one. In a copy
whose names start again from Poppy when the tin is empty and nothing is renamed, all 182 claims were
still proved, though two tests failed. The stud book would take the two Poppys for one, and share
their findings and tally. A save that's edited to have two Poppys in its book is also read without
complaint. The page as it's committed gave no name twice.

## 2027-01-09, at b22c130

A second review of the same code, where the first didn't look. Two small bugs, both in what's drawn.
I found no wrong ribbon, finding or pedigree, and no panic. The bug above is still open.

### What I tried

All of it was on the built page, in Chromium. Touch was emulated.

- Eight gardens of seven summers, played at random in two releases from before the stud book, and
  then opened in this one. Their 238 entries, findings and parents agreed with a separate model, and
  no finding went against the real genes.
- 120 harvests of random genes. Their ribbons agreed with the model, and each of the seven was won.
- Touch: the test cross, drags, pinches, three fingers, a canceled touch, and scrolling from the
  lens. A double tap on Pop, and Enter held down on it or on "Pop the leftovers", pop nothing.
- The stove's real sound, measured at the output with Sound on and off. Dark mode, reduced motion,
  large text, a phone on its side, the slider by the keyboard, and typing a name through an IME.
- Going Back to a page whose garden another tab has changed, clearing storage under an open
  question, a killed browser, and a restart of its graphics.
- 118 ears and 76 kernels, also on a processor four times slower. 60 tours of the screens, after
  which the page's elements and listeners had stopped growing.

I didn't try another browser or a real phone.

### Bugs

1. **Once the browser has restarted its graphics, the ear is painted with no kernels,** and the other
   pictures on the bench are blank. A browser does that when a graphics driver resets, and a phone
   may do it to a tab that's in the background. Nothing saved is lost.
   - **Input.** Open the page in Chromium with accelerated canvases. Without a GPU, the flags are
     `--use-gl=angle --use-angle=swiftshader --enable-unsafe-swiftshader --ignore-gpu-blocklist
     --enable-gpu-rasterization`. With any ear on the bench, send the DevTools command
     `Browser.crashGpuProcess`, and wait five seconds. Then press "Turn up", and "Replay the ear".
   - **Right answer.** The pictures come back, since the browser has restored each canvas and said
     so. At the least, an ear that's painted afresh has its kernels. README.md says that each one
     "has just the color that the lens would show for it".
   - **What it did.** The lens, the family tree and the rack's pictures went blank, with no message.
     The ear was painted as a bare brown cob with glints on it, above "234 of 280 kernels show
     color". Turning and replaying left it so, even when the lens showed its kernel again. A visit
     to another screen mended it.
2. **A name in a right-to-left script scrambles the title of its ear.**
   - **Input.** Rename a kernel `דוד`, and plant it with two others. Bag it, dust it from both, and
     harvest.
   - **Right answer.** From the left, the rack reads the name, "×", "2" and "plants", as it does for
     "Sleeping Pearl × 3 plants". The page took the name without complaint.
   - **What it did.** From the left, it reads "2", "×", the name and "plants". And a cross of two such
     names is drawn with the father on the left, where every other title has the mother.

### For the owner to decide

- **On a phone that's on its side, the quiz doesn't fit.** At 667 by 375, "Test my eye" leaves the
  top 69 pixels of the enlarged picture above the window, and the question and its buttons below it.
  Nothing in view says that a question has been asked.
- **A long rack is slow to show its far end.** With 118 ears, the last picture comes after 14
  seconds, even if it's scrolled into view at once. Coming back to the bench also puts the rack back
  at its start, so the chosen ear may be far out of view.
- **A search keeps the list's scroll position.** From the end of a long book, a search opens on its
  oldest matches, and the newest are out of view above them.
- A killed browser is as README.md says. Three kernels that were saved a second before the kill were
  back on their ear, with no message. Saved ten seconds before it, they were kept. The garden was
  readable both times.
