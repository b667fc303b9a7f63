# Notes

## Open questions
- **May the weight of a withdrawn certificate be certified again?** The spec says that no gram is certified twice, and that a certificate can be withdrawn. Here a withdrawn certificate counts for nothing, so its weight goes back to its bale and its order line opens again. If sponsors may go on citing a withdrawn certificate, that weight should be retired instead.
- **How large is a bonus?** The spec doesn't say. Here each order line has a rate per kilogram, and a certificate's bonus is shared by the weight that each collector sold into the bale.
- **Does a bale that was collected partly outside a line's period count in part?** Here it doesn't count at all, since nobody can say whose plastic the recycler accepted.

## Rules that must always hold
1. A bale never backs more weight than the kiosk bought or the recycler accepted, and backs nothing until it has a receipt.
2. No gram is certified twice: a slip is in one bale, a bale has one receipt, and its weight is on one certificate in force.
3. A sponsor gets only the material, area and collection period that they ordered, and no more weight than they ordered.
4. Certificates are numbered 1, 2, 3 and so on, with no gaps. A withdrawn one keeps its number.
5. Collectors get all of a certificate's bonus, shared by the weight that each sold, and nobody is paid more than they're owed.
6. Only a kiosk records its purchases, only the bale's recycler reports its weight, and no kiosk, recycler or sponsor sees another's records.
