# Reviews

## 2027-01-09, at 40cec3c

One small bug, in which names are refused. I found no wrong kernel, tally, pedigree or finding, and
no panic.

### What I tried

All of it was on the built page, in Chromium.

- Three gardens of 13 summers, played at random with real clicks, 390 to 1,280 pixels wide, with
  renaming, popping and reloads. Their kernels, tallies, counts in mid-replay, pedigrees, children,
  findings and names agreed with a separate model, in about 1,800 comparisons.
- Over 50 odd names, and searches for them: emoji, other scripts, control characters, markup, and
  the page's own words. Swapping names, and renaming in the first release's garden.
- Double clicks, two tabs, starting over under an open question, a save that's cut short, and
  storage that's full or blocked.
- The quiz in mid-replay, Ctrl with the wheel, the keyboard in a long book, and widths from 320 up.
- 50 summers with no ear popped and nearly 600 kernels saved. That's 960 KB, and a harvest takes
  0.2 s.

I didn't try sound, touch, another browser or a killed one.

### Bug

1. **Some kinds of apostrophe do make a name different,** so two kernels, or a kernel and a packet,
   can go by one name.
   - **Input.** Save two kernels. Rename one `Rock 'n' Roll`, and the other `Rock ‘n’ Roll`, which is
     how smart punctuation types it (U+2018, then U+2019). Or rename a kernel `Millerʼs Gold`
     (U+02BC) or `Miller‘s Gold` (U+2018).
   - **Right answer.** The second name is refused, as `Rock ’n’ Roll` is, and so are the last two, as
     `Miller's Gold` is. README.md says that "the kind of apostrophe" doesn't make a name different.
   - **What it did.** It took them all. A search for either Rock finds both. Planting the packet and
     the kernel gives two plots that read "Miller’s Gold" and "Millerʼs Gold".

### For the owner to decide

- **A rollback loses every name that the gardener chose, with no warning.** Rename Poppy "Tiger Lily",
  load the release from before renaming, and plant anything. Back on this release it's Poppy again,
  and the page has no way to bring the name back. README.md warns of this for an old tab. A tab that
  was already open did no harm when I tried it: it said that it couldn't save.
- **A kernel can be named with the page's own words.** Call one "itself", and dust a bagged Moonshine
  from it. The rack reads "Moonshine × itself", just as for a selfed ear. "Its own pollen", "Not
  recorded" and "Gran’s last ear" are taken too, as are "Ember" and "Harlequin", the parents of
  Gran's ear. So is a name that shows nothing, such as U+2800.
- The gaps that you've settled are as README.md says. Of two tabs that planted in the same
  millisecond, one change was lost with no message, 10 times out of 10. A save that's cut short is
  kept as `garden.unread`, and the page can't restore it.

### What the claims permit

Nothing proves that Save seed never gives a new kernel the name of a grown or popped one. In a copy
whose names start again from Poppy when the tin is empty and nothing is renamed, all 182 claims were
still proved, though two tests failed. The stud book would take the two Poppys for one, and share
their findings and tally. A save that's edited to have two Poppys in its book is also read without
complaint. The page as it's committed gave no name twice.
