# Reviews

## 2027-01-08, of commit 78cb471

Everything here was seen in the built page, in Chromium. There are two bugs, and neither is in the
pricing.

**Tried, and found right.** 1,500 carts in 150 random shops agreed with a separately written till, on
their totals and on each offer's figures under Past orders. The shops had every reward, condition and
pairing, limits, ties, and prices from $0.00 to $99,999.99. Add-ons only came last, and were checked
against trying every set of bundles. Flags were compared wherever no add-on applied. Also tried: odd
limits and quantities, two tabs editing one offer, replacing the shop and undoing that, a download
with odd names, a shop file and a save that were cut short, and killing the browser a second after a
change to a shop with 5,000 orders.

### Bugs, worst first

**1. An unquoted comma gives a wrong price or quantity, with no warning, if the row ends in a blank.**
In the example shop, import these products:

    name,category,price,cost,notes
    Skillet,Kitchen,$1,250.00,800.00,

- Right: the file is refused at row 2, and nothing changes. The row has six cells under five columns,
  and README.md says "A row with more cells than there are columns is a mistake, since that's what a
  comma outside quotes looks like." With a word under notes, it is refused.
- Seen: "Added 0 products and updated 1." The Skillet now sells for $1.00 and costs $250.00.

It's the same for orders, whose last two columns are often blank:

    order,product,quantity,coupon,member
    A,Cookie,1,200,,

This should be refused too. The page says "Imported 1 order.", and counts one Cookie, with takings of
$2.75 and nothing left out.

**2. A tab whose save has failed erases what another tab has saved since.** It needs storage that's
nearly full, which I arranged with other keys.

1. In tab A, add one Jam to a cart. Fill the site's localStorage until 1,000 characters are free.
2. In A, import 200 orders. It rightly says "Your changes couldn't be saved on this device."
3. Open tab B. Limit Welcome coupon to $5.00, and import a product, Rake. Both are saved, and are
   there after reloading B.
4. In A, press Undo to take back the import that didn't fit.

- Right: the limit and the Rake are kept, or the owner is told before they go. README.md says that
  each change is saved at once, and with room to spare another tab's change turns Undo off.
- Seen: both are gone from both tabs, with no message. B's Undo is off, and neither A's Redo nor a
  reload brings them back. Clear orders in place of Undo also writes over B's work.

### For the owner to decide

README.md or the page owns up to most of these, but each could mislead.

- **A limited saving isn't rounded to the nearer cent.** Limit Welcome coupon to $5.00, and ring up a
  Skillet and a Bowl with WELCOME15. Their shares are $3.636 and $1.364. "Rounded to the cent", as the
  ticket has it, that's $3.64 and $1.36, which add up. The page gives $3.63 and $1.37. If the Bowl
  costs $10.64, that cent flags it as below cost. Should the nearer cent win wherever it adds up?
- **The stress test can be all green while a past order sells below cost.** Make the only offer 50%
  off House blend and Honey, on spending $300. It says "Nothing sold below cost in the carts that were
  tried", and that Honey's lowest price is $11.00. An imported order of a Honey and 10 Skillets is
  flagged, with the Honey at $5.50. Should it try the past orders, or carts that reach each threshold?
- **The stress test can take far longer than README.md's 40 seconds,** and its first run shows nothing
  until it ends. With 200 products it took 40 s with the example's offers, and 140 s with five more
  coupon offers. With 1,000 products it was 9% done after two minutes. With 20,000, which import
  without complaint, it froze for 10 s and said "Something went wrong."
- **Coupons and members can go uncounted without a word.** Columns named "coupon code" and "is member"
  are ignored, and a cell of "WELCOME15, SPRING" is one unknown code. Either way a Skillet is counted
  at its full $32.00. Should an import say which columns it ignored, and which codes no offer asks for?
- **Orders whose ids differ only in capitals become one.** aB3x and Ab3X, each a $32.00 Skillet, are
  one order that earns Big basket, with takings of $54.00 and not $64.00.
- **A renaming can't be taken back by renaming again.** With orders for Jam and for a missing
  Marmalade, rename Jam to Marmalade and back. The Marmalade orders are now counted as Jam.

## 2027-01-08, a second review, of commit 5cfc371

This looked where the review above didn't, again in the built page, in Chromium. It found one small
bug. The code hasn't changed since that review, so its two bugs are still open, and both are worse.

**Tried, and found right.** 200 random shops, with add-ons anywhere in the order, agreed with a newly
written till on each item's price and flag, on the savings, limits and bundles under "Offer by offer",
on the totals under Combinations and "Use this order", and on the stress test's lowest prices. Also
tried: leaving a half-typed quantity by mouse and by touch, odd numbers in the forms, dragging with
Escape and Undo, Back to a page that another tab had changed, a frozen tab, blocked storage, shop files
edited by hand, odd quotes and names in a CSV, a shorter import while on a table's later page, and
10,000 products. 5,000 orders of 60 rows each outlasted a reload, a download and opening that.

### Bug

**A replaced shop is lost after 1,000 more changes, though the page promised that Undo would bring it
back.** Each press of a cart's + or − is a change, so a tab that's left open could get there.

1. Import a product, Rake. Under Shop, choose "Go back to the example". The question says "Undo can
   bring them back until you close or reload this page, or change the shop in another tab." Press
   Replace.
2. Make 1,000 changes in that tab. I pressed a cart's Member button.
3. Press Undo until it's off.

- Right: the shop with the Rake comes back, as promised, or else the question says that Undo has a
  limit. README.md gives none either.
- Seen: Undo stops at the example shop, with no message, and the Rake is gone. After 999 changes it
  does come back.

### For the owner to decide

- **The stress test can be all green while one item with two coupons sells below cost.** Have only
  three offers, each a coupon on the whole shop: STAFF at 30%, then SPRING and WELCOME at 20%. Set
  the last two to Stack, and STAFF to Never with both. It says "Nothing sold below cost in the carts
  that were tried", and that a Skillet's lowest price is $22.40. A Skillet with SPRING and WELCOME is
  $20.48, and costs $21.00. The small print does say that it tries each coupon and all of them, but
  warns only of "a larger or more mixed cart". Should it try pairs of coupons?
- **An exception stops working, with no warning, when its category is renamed.** Give Welcome coupon
  the exception Kitchen. Import the Skillet, Bowl and Scoop under Kitchenware. The card still reads
  "15% off the whole shop, except Kitchen", and the coupon now takes $4.80 off a Skillet. Half-price
  treat has no warning either once Bakery is empty. Should a card warn of any empty category it names?
- **An item's flag can depend on a cent from another item, even with no limit.** Make Welcome coupon
  50%, and a Croissant's cost $1.75. Alone with WELCOME15, it saves $1.75 and isn't flagged. Add a
  Chocolate, and the Croissant saves $1.76 of its $3.50, and is flagged as below cost. That could meet
  any half-price sale on goods priced at twice their cost. Should a share that's exact stay exact?
- **The stress test's old all-clear stays up while it searches again.** With 200 products and a green
  verdict, I raised Welcome coupon to 95%. The verdict stayed for 35 s, dimmed and under a progress
  bar, and then became "200 products can be had below cost." Should it be hidden, as in Past orders?
- **A till that starts its order numbers again each day has its days merged.** Order 1 on January 4
  and order 1 on January 5, each a Skillet, become one order that earns Big basket. Takings are $54.00
  and not $64.00. Should an import warn when one order's rows have different dates?
- **Combinations' shorter search can miss half of the range.** Add four offers on the whole shop, all
  on Stack: 10% off, $1 off each, $5 off the total and 5% off. For Coupon stacker it says that the
  total moves by $9.60, and that there are too many orders to try. Other orders give $27.55 and $46.46,
  which are $18.91 apart. Should it offer a longer search?
