# Notes

## Open questions
- **Should running the same queue twice be refused?** An entry names only a collection and a count,
  so a repeat looks just like a second delivery. For now it's taken as one, and gets new numbers.
  An accession number on each entry would settle it.
- **Should there be a largest accrual?** The spec gives none, so a mistyped count of 4000 for 40
  uses up 4000 numbers for good.
- **What if an old entry's box numbers can't be read at all?** The collection's highest number is
  then unknown, and a guess could issue one twice. So that collection's accruals aren't recorded
  until a cataloguer mends the entry, and the rest of the queue is finished.

## Rules that must always hold
1. No box number is issued twice in a collection, even if the register crashes.
2. An accrual's boxes take consecutive numbers, starting just after the highest that the collection
   has ever issued, withdrawn ones included.
3. An entry that names an unknown collection or asks for zero boxes is refused with its line number,
   and changes nothing.
4. A crash of the register doesn't stop the queue, and no entry is recorded twice or silently lost.
5. A box gets a label only once the register has its number.
6. What the cataloguers wrote in the register is never changed.
