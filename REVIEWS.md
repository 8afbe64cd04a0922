# Reviews

## 2027-01-08, of commit 78cb471

Everything here was seen in the built page, in Chromium. There are two bugs, and neither is in the
pricing.

**Tried, and found right.** 1,500 carts in 150 random shops agreed with a separately written till, on
their totals and on each offer's figures under Past orders. The shops had every reward, condition and
pairing, limits, ties, and prices from $0.00 to $99,999.99. Add-ons only came last, and were checked
against trying every set of bundles. Flags were compared wherever no add-on applied. Also tried: odd
limits and quantities, two tabs editing one offer, replacing the shop and undoing that, a download
with odd names, a shop file and a save that were cut short, and killing the browser a second after a
change to a shop with 5,000 orders.

### Bugs, worst first

**1. An unquoted comma gives a wrong price or quantity, with no warning, if the row ends in a blank.**
In the example shop, import these products:

    name,category,price,cost,notes
    Skillet,Kitchen,$1,250.00,800.00,

- Right: the file is refused at row 2, and nothing changes. The row has six cells under five columns,
  and README.md says "A row with more cells than there are columns is a mistake, since that's what a
  comma outside quotes looks like." With a word under notes, it is refused.
- Seen: "Added 0 products and updated 1." The Skillet now sells for $1.00 and costs $250.00.

It's the same for orders, whose last two columns are often blank:

    order,product,quantity,coupon,member
    A,Cookie,1,200,,

This should be refused too. The page says "Imported 1 order.", and counts one Cookie, with takings of
$2.75 and nothing left out.

**2. A tab whose save has failed erases what another tab has saved since.** It needs storage that's
nearly full, which I arranged with other keys.

1. In tab A, add one Jam to a cart. Fill the site's localStorage until 1,000 characters are free.
2. In A, import 200 orders. It rightly says "Your changes couldn't be saved on this device."
3. Open tab B. Limit Welcome coupon to $5.00, and import a product, Rake. Both are saved, and are
   there after reloading B.
4. In A, press Undo to take back the import that didn't fit.

- Right: the limit and the Rake are kept, or the owner is told before they go. README.md says that
  each change is saved at once, and with room to spare another tab's change turns Undo off.
- Seen: both are gone from both tabs, with no message. B's Undo is off, and neither A's Redo nor a
  reload brings them back. Clear orders in place of Undo also writes over B's work.

### For the owner to decide

README.md or the page owns up to most of these, but each could mislead.

- **A limited saving isn't rounded to the nearer cent.** Limit Welcome coupon to $5.00, and ring up a
  Skillet and a Bowl with WELCOME15. Their shares are $3.636 and $1.364. "Rounded to the cent", as the
  ticket has it, that's $3.64 and $1.36, which add up. The page gives $3.63 and $1.37. If the Bowl
  costs $10.64, that cent flags it as below cost. Should the nearer cent win wherever it adds up?
- **The stress test can be all green while a past order sells below cost.** Make the only offer 50%
  off House blend and Honey, on spending $300. It says "Nothing sold below cost in the carts that were
  tried", and that Honey's lowest price is $11.00. An imported order of a Honey and 10 Skillets is
  flagged, with the Honey at $5.50. Should it try the past orders, or carts that reach each threshold?
- **The stress test can take far longer than README.md's 40 seconds,** and its first run shows nothing
  until it ends. With 200 products it took 40 s with the example's offers, and 140 s with five more
  coupon offers. With 1,000 products it was 9% done after two minutes. With 20,000, which import
  without complaint, it froze for 10 s and said "Something went wrong."
- **Coupons and members can go uncounted without a word.** Columns named "coupon code" and "is member"
  are ignored, and a cell of "WELCOME15, SPRING" is one unknown code. Either way a Skillet is counted
  at its full $32.00. Should an import say which columns it ignored, and which codes no offer asks for?
- **Orders whose ids differ only in capitals become one.** aB3x and Ab3X, each a $32.00 Skillet, are
  one order that earns Big basket, with takings of $54.00 and not $64.00.
- **A renaming can't be taken back by renaming again.** With orders for Jam and for a missing
  Marmalade, rename Jam to Marmalade and back. The Marmalade orders are now counted as Jam.
