# Route Authorization Letter Editor

A page that drafts the letter allowing a carrier to announce your address blocks. You list what you
hold and what you withhold, in IPv4 or IPv6. It works out the prefixes, and fills in a numbered form
on which each block is a ruler, hatched where permission stops.

It's written in Stet, whose pages are experimental, and has only been tried in Chromium. It has no
server, and keeps one letter in the browser's storage.

    stet run --watch    # serves the page
    stet prove          # proves the claims
    stet test           # runs the tests, some of them in Chromium
    stet release        # writes the site to site/dist

## Using it

- Edit the sample, or choose another under **Start from**. **Undo** takes back any change.
- A block is a prefix, such as `198.18.0.0/20`. A withheld range is a prefix, or any
  `first - last`. You can paste a list of either, one to a row, with a note after a `#` or a tab.
  The rows fill an empty line, or go below one that's in use. One row with a note is taken in the
  same way, and one row with no note is pasted at the cursor.
- **Try an announcement** by typing a prefix or clicking a ruler. The clause that decides it is
  quoted and highlighted. Its origin and its day are checked too, if you fill them in.
- **Print** the letter, or use **Copy as…** for plain text, or a Cisco IOS or Junos prefix filter.

## Where the brief left a choice

- **A leftover that's smaller than the smallest piece is still printed,** since the list has to be
  exact. But it can't be announced, so it's marked as too small, cross-hatched and excluded in a
  trial. The editor offers to loosen the limit.
- **A line that can't be read counts for nothing,** and the draft quotes it in red. So a draft's
  prefixes may include addresses that you meant to withhold. That's why it's marked on every printed
  sheet, and has no router filter.
- **An address with no length is refused,** and not taken for a single host. Spaces around a prefix
  are ignored, and the letter prints IPv6 in its standard spelling.
- A missing name, a bad AS number, a missing or backward date, or having no blocks also makes a
  draft. Overlapping blocks, a range outside your blocks, withholding everything and a term that has
  run out only get a caution.
- Hatching is drawn at least four pixels wide, so it may hide a thinner neighbor. Up to four such
  places in each block are drawn again, enlarged.
- **In clause 7, each item number and each prefix stands whole on one line,** on paper and in a window
  of about 1,200 pixels or more. The other columns give way, so one very long prefix makes the rows
  taller. In a narrower window, a prefix that can't fit breaks after a colon. The letter's other
  addresses and sizes break only after a space, a colon or a comma, unless they're in a note or in a
  line that can't be read.

## The rules, and what's proved

The rules are in site/src/rules, which has no vars or views. The proofs cover all of IPv4 and IPv6.

| Rule | What's proved | Where |
|-|-|-|
| The prefixes are exact | An address is in the list just if it's held and not withheld. No two entries overlap, and no other list of the same addresses is shorter. | grant, remainder, fewest, range |
| Trial answers agree | A route is permitted just if all its addresses are held and not withheld, it's within the length limit, and any origin or day that's given passes its check. None with a withheld address is ever permitted. The entry or range that's picked as the reason really does bear on the route. | grant, trial |
| Rulers agree | Every address of a block is in one of its ruler's stretches. It's marked for hatching just if no permitted route has it, and as withheld just if it is. | ruler |
| Nothing is silently corrected | A prefix that's accepted has the address and the length that were typed. The letter uses just the lines that were accepted. | notation, letter |
| A mistake keeps it a draft | Any other line with something on it leaves the letter with a problem to fix. A draft has no router filter. | letter, formats |

**The rest is only tested.**

- Turning addresses into bits and back into text, and that good prefixes are accepted. These are
  compared with Stet's address library on generated inputs.
- Reading the text of a withheld range, picking each family's limit, and checking names, AS numbers
  and dates, including a trial's origin and day.
- The wording, the numbering, the totals, the cautions and the place of each stretch on its ruler.
  agreement.tests follows small IPv4 letters from typed text to the schedule, the trial and the
  rulers, and compares them with a model that goes address by address.
- All that the page draws and does, including the stamp, saving and Undo. Page tests read those back.
- Where lines break, and that nothing overflows. paper.tests measures that in Chromium, at the widths
  of A4 and US Letter, and in windows from 320 to 1,440 pixels wide.
- Splitting pasted rows into addresses and notes, which is tried on generated rows, alone and in lists.
- The text of the filters, which hasn't been loaded on a router. No lawyer has read the wording.

## Stet's parts

It uses the starter's look, data_table, code_view, undo, dialog, menus, tabs, tooltips and icons.
These might have fitted, and were left:

- **panes**, since a pane is cut off in a printout, and the letter is there to be printed.
- **zoomable**, since enlarged rulers have to be on the paper too.
- **CodeField**, for the lists of blocks, since each line needs its own message and buttons.
- **toasts**, since Undo is always in the toolbar, and a problem has to stay until it's fixed.
