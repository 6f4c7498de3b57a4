# Reviews

## 8 January 2027, at 23b3ad4

I drove the built page in Chromium, with real keys, clicks, pastes and downloads. I found three bugs,
and none is in the arithmetic.

- **Addresses.** 26 odd spellings of a block, and 11 odd pastes. 60 random replacements, with blocks
  in both forms and families, and 360 trials on them. Clauses 5, 7 and 9 and every verdict matched a
  separate model in Python.
- **Saved work.** Files that were opened twice, cut short, doubled or re-encoded. Two tabs that edited,
  deleted, froze and went back. Reloading at once, restarting, and blocked, full or damaged storage.
- **Size.** 300 letters, and a letter of 1,000 ranges and 3,327 entries, whose plain text was copied
  whole. There a keystroke took about 4 s. I looked at the first sheets of two PDFs.
- I read the code that writes the filters, but didn't try their text.

### Bugs, worst first

**1. A note that names granted addresses can get no caution, so the letter is signed with an
exception that it doesn't make.**

- Input: in the first sample, change the note on block 1 to `except:198.18.9.0/24`.
- Right answer: one caution, as for `except: 198.18.9.0/24` with a space. README.md says that a note
  "gets a caution if it names addresses in clause 7", and that's her only warning.
- What happened: "Ready to sign", with no caution. The note is printed beside the block, and a trial
  of `198.18.9.0/24` is permitted.
- These got no caution either:
  - `excl.198.18.9.0/24` and `except 198.18.9.0/24...` on block 1
  - `except:2001:db8:5::/48` on block 2
  - `also:198.18.9.0/24` on range 1
  - `except 198.18.5.0 - 198.18.13.255` on block 1, whose ends are withheld, but which has all of
    entries 7.3 and 7.4

**2. Ctrl+Z after removing a line writes that line's text into the next one.**

- Input: in the first sample, select all of range 1 and press Backspace. Click its ×, and press Ctrl+Z.
- Right answer: the removed line comes back, or nothing happens. She never touched the school
  district's line, so it should still read `198.18.12.0/23`.
- What happened: it reads `198.18.12.0/23198.18.5.0/24`, and is saved so. The letter is a draft, and
  clause 7 has all of `198.18.0.0/20`.
- If she clears range 1's *note* instead, the letter stays "Ready to sign", and item 6.1 is printed as
  `198.18.12.0/23 School districtCounty hospital`.
- Likewise, clearing range 1, clicking Undo and pressing Ctrl+Z gives `198.18.5.0/24198.18.5.0/24`.

**3. A replacement can be signed with a reference that only differs by an invisible character.** This
one is minor.

- Input: replace a letter whose reference is `LOA 17`. Give the replacement `LOA`, U+200B, `17`.
- Right answer: a draft. README.md says that in a reference "invisible characters count as spaces".
- What happened: "Ready to sign". So is `LOA 17` with a no-break space or with two spaces, which on
  paper seems to revoke itself.

### For the owner to decide

Each of these could hurt her, but may be what you want. README.md names the first five.

1. Should a note such as `except 198.18.9.0/24` make a draft? Today it gets a caution, and the range
   is granted.
2. Should a draft's trial say "Permitted"? With `198.18.9.1/24` mistyped as a withheld range, it
   permits `198.18.9.0/24`, and only warns that the answer may change.
3. Should pasting over a selected line replace it? With `198.18.0.0/20` selected, pasting
   `198.18.0.0 - 198.18.7.255`, a tab and `North` keeps both. The whole /20 is still held, with a
   caution about the overlap.
4. Should a replacement remember more than one letter? R1 can be replaced by R2, and that by a second
   R1, which is ready to sign.
5. Should a sample stand in for a first letter that can't be read? Deleting it erases the unread
   letter, though the question names the sample's carrier. Editing it ends the notice, and the page
   offers no way back to the unread text.
6. Should a double click on a line's × remove two lines? In the first sample, one on range 1 also
   removes the school district's range. The letter stays ready to sign, and two Undos bring both back.
7. Should a very early date get a caution? Typing `01 08 27` as the first day gives a letter that's
   ready to sign, and in force "from 8 January 0027".
8. Should a replacement be able to change the holder? With another holder's name and AS number, it's
   ready to sign, and revokes a letter that this holder never gave.
9. Should a file's name be cut short? With a reference of 300 characters, "Save as a file" saved
   nothing in headless Chromium, and with 200 it worked.

## 8 January 2027, at 1c5c81f

The code is the same as in the review above, so its three bugs stand. I looked where it didn't, again
in Chromium, and found three more. None is in the arithmetic or the filters.

- **Filters and rulers.** I changed 60 random letters ten times each, with Undo, Redo and switching
  letters, and each page was the same after a reload. Their Cisco and Junos text matched a separate
  model in Python on 56,559 routes, and so did the shading and item of 1,371 stretches. A filter of
  2,000 entries was copied whole. I had no real router.
- **Paper.** PDFs of up to seven sheets, on A4 and US Letter. A phone in dark mode, and a short window.
- **Typing.** Half, impossible and far dates, 12 AS numbers, 12 odd trials and 12 more pastes. An input
  method, control characters, 130 Undos, four time zones and languages, and coming back by Back.
- **Size.** Pasting 2,000 blocks took 4 s, and a keystroke then took about 1 s.

### Bugs, worst first

**1. Ctrl+Z after pasting a list keeps the list, and erases an earlier range, which is then granted.**
It's like bug 2 above, but no line is removed or moved.

- Input: in the first sample, click "Add a range" and paste `198.18.9.0/24`. Click "Add a range"
  again, and paste the two rows `198.18.10.0/24` and `198.18.11.0/24`. Press Ctrl+Z.
- Right answer: the two rows go, or nothing happens. `198.18.9.0/24` stays withheld, since it wasn't
  her last change. After a paste of one bare prefix, Ctrl+Z does take back just that paste.
- What happened: both rows stay, and the line with `198.18.9.0/24` is emptied and saved so. The letter
  is "Ready to sign" with no caution, and a trial of `198.18.9.0/24` is "Permitted by clause 7.4". The
  Undo button brings the range back, if she notices before a reload.
- It reaches across lists too. Type that range by hand, add a block, paste `198.19.0.0/22`, a tab and
  `North`, and press Ctrl+Z. The block stays, and the range becomes `1`, which makes a draft.

**2. A printed ruler cuts the last digit off an item number, and so names the wrong entry.**

- Input: hold `2001:db8::/32`, and withhold twelve ranges `2001:db8:X::/48`, where X is 1305, 2605,
  3905, 4c05, 5f05, 7205, 8505, 9805, ab05, be05, d105 and e405. Clause 7 has 148 entries. Print it on
  A4 or US Letter.
- Right answer: the stretches for `2001:db8:b000::/37`, `2001:db8:d800::/37` and `2001:db8:e800::/37`
  are labeled 7.111, 7.135 and 7.147, or have no label. SPEC.md says that the wording and the rulers
  always agree.
- What happened: they read 7.11, 7.13 and 7.14, and don't look cut off. Those are other entries: 7.11
  is `2001:db8:1380::/41`, and 7.14 is `2001:db8:2000::/38`. "7.13 /37" is on the ruler twice. In a
  window of 1,440 pixels, part of the last digit shows.

**3. In a tab that's left open, a letter that runs out gets no caution.** This one is minor.

- Input: open the page on 8 January 2027, with a letter whose last day is 9 January. Move the clock on
  three days, and edit the letter, or open another and come back to it.
- Right answer: "This letter ran out on 9 January 2027." README.md gives a caution for a term that has
  run out.
- What happened: "Ready to sign" with no caution, until a reload. Meanwhile "Replace this letter" in
  that tab does use 11 January.

### For the owner to decide

These follow the nine above. README.md names the first.

10. Is a filter's name long enough? Hold `198.18.0.0/16`, and withhold `198.18.12.0/24` and
    `198.18.59.0/24`. Then withhold `198.18.34.0/24` and `198.18.190.0/24` instead. Both filters are
    `LOA-3ee3bed4`, so pasting the second would add to the first, which permits both newly withheld
    ranges. I had to search for this pair, and chance is about as unlikely to find one as README.md says.
11. Should each sheet say which letter it's from? Hold `198.18.0.0/20`, withhold `198.18.5.0/24`, and
    give each party a two-line address. On A4, sheet 2 has the signature box alone, with no party,
    reference, date or sheet number. Once it's signed, it would fit behind any other first sheet.
12. Should dates that don't fit together get a caution? A letter dated 1 March 2029, whose last day is
    7 January 2028, is ready to sign. So is a replacement dated 8 January 2027 that revokes "the letter
    dated 1 March 2027".
13. Should clause 9 say more of an earlier letter that has no reference? If it's replaced on the same
    day, a letter dated 8 January 2027 "replaces and revokes the letter dated 8 January 2027".
14. Should every reserved AS number be refused? `4294967295` is, but a letter whose origin is `AS23456`
    or `AS65535` is ready to sign. An older router shows 23456 in place of any four-byte number.

## The owner's answers, 8 January 2027

These cover both reviews above.

- Bugs 1 and 2 of each review are fixed. Bug 3 of each stays, and README.md gives them as limits.
- Question 6: a double click removes one line.
- Question 11: the sentence that she signs names the parties, the date and the reference.
- The other questions are settled as the page behaves today. So is a block whose ends aren't one
  prefix, which makes a draft.
