# Reviews

## 8 January 2027, at 23b3ad4

I drove the built page in Chromium, with real keys, clicks, pastes and downloads. I found three bugs,
and none is in the arithmetic.

- **Addresses.** 26 odd spellings of a block, and 11 odd pastes. 60 random replacements, with blocks
  in both forms and families, and 360 trials on them. Clauses 5, 7 and 9 and every verdict matched a
  separate model in Python.
- **Saved work.** Files that were opened twice, cut short, doubled or re-encoded. Two tabs that edited,
  deleted, froze and went back. Reloading at once, restarting, and blocked, full or damaged storage.
- **Size.** 300 letters, and a letter of 1,000 ranges and 3,327 entries, whose plain text was copied
  whole. There a keystroke took about 4 s. I looked at the first sheets of two PDFs.
- I read the code that writes the filters, but didn't try their text.

### Bugs, worst first

**1. A note that names granted addresses can get no caution, so the letter is signed with an
exception that it doesn't make.**

- Input: in the first sample, change the note on block 1 to `except:198.18.9.0/24`.
- Right answer: one caution, as for `except: 198.18.9.0/24` with a space. README.md says that a note
  "gets a caution if it names addresses in clause 7", and that's her only warning.
- What happened: "Ready to sign", with no caution. The note is printed beside the block, and a trial
  of `198.18.9.0/24` is permitted.
- These got no caution either:
  - `excl.198.18.9.0/24` and `except 198.18.9.0/24...` on block 1
  - `except:2001:db8:5::/48` on block 2
  - `also:198.18.9.0/24` on range 1
  - `except 198.18.5.0 - 198.18.13.255` on block 1, whose ends are withheld, but which has all of
    entries 7.3 and 7.4

**2. Ctrl+Z after removing a line writes that line's text into the next one.**

- Input: in the first sample, select all of range 1 and press Backspace. Click its ×, and press Ctrl+Z.
- Right answer: the removed line comes back, or nothing happens. She never touched the school
  district's line, so it should still read `198.18.12.0/23`.
- What happened: it reads `198.18.12.0/23198.18.5.0/24`, and is saved so. The letter is a draft, and
  clause 7 has all of `198.18.0.0/20`.
- If she clears range 1's *note* instead, the letter stays "Ready to sign", and item 6.1 is printed as
  `198.18.12.0/23 School districtCounty hospital`.
- Likewise, clearing range 1, clicking Undo and pressing Ctrl+Z gives `198.18.5.0/24198.18.5.0/24`.

**3. A replacement can be signed with a reference that only differs by an invisible character.** This
one is minor.

- Input: replace a letter whose reference is `LOA 17`. Give the replacement `LOA`, U+200B, `17`.
- Right answer: a draft. README.md says that in a reference "invisible characters count as spaces".
- What happened: "Ready to sign". So is `LOA 17` with a no-break space or with two spaces, which on
  paper seems to revoke itself.

### For the owner to decide

Each of these could hurt her, but may be what you want. README.md names the first five.

1. Should a note such as `except 198.18.9.0/24` make a draft? Today it gets a caution, and the range
   is granted.
2. Should a draft's trial say "Permitted"? With `198.18.9.1/24` mistyped as a withheld range, it
   permits `198.18.9.0/24`, and only warns that the answer may change.
3. Should pasting over a selected line replace it? With `198.18.0.0/20` selected, pasting
   `198.18.0.0 - 198.18.7.255`, a tab and `North` keeps both. The whole /20 is still held, with a
   caution about the overlap.
4. Should a replacement remember more than one letter? R1 can be replaced by R2, and that by a second
   R1, which is ready to sign.
5. Should a sample stand in for a first letter that can't be read? Deleting it erases the unread
   letter, though the question names the sample's carrier. Editing it ends the notice, and the page
   offers no way back to the unread text.
6. Should a double click on a line's × remove two lines? In the first sample, one on range 1 also
   removes the school district's range. The letter stays ready to sign, and two Undos bring both back.
7. Should a very early date get a caution? Typing `01 08 27` as the first day gives a letter that's
   ready to sign, and in force "from 8 January 0027".
8. Should a replacement be able to change the holder? With another holder's name and AS number, it's
   ready to sign, and revokes a letter that this holder never gave.
9. Should a file's name be cut short? With a reference of 300 characters, "Save as a file" saved
   nothing in headless Chromium, and with 200 it worked.
