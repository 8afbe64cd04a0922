# Discount Stacking Tester

A page for a shop owner who wants to know, before a sale goes live, what happens when three-for-two
meets a coupon and a spending threshold. It opens with an example shop whose sale has a flaw to find.

- **Offers** are built from a reward, an optional limit, conditions, and the other offers that they
  may combine with. Drag them into order, and switch them on and off.
- **Carts** shows what the offers do to a cart: a bar for each item, the bundles that each offer
  made, why an offer didn't apply, and a receipt to print. Anything sold below cost is flagged in red.
- **Combinations** has every pair of offers in a grid, and what a cart would come to in other orders.
- **Stress test** tries thousands of small carts, and reports the lowest price that it found for each
  product. It's a search, so another set of coupons, or a larger or more mixed cart, could go lower.
- **Past orders** prices the orders that your till exports at today's prices and offers, and shows
  what each offer would have cost you. With 200 products and 10 offers, 5,000 orders take about 3
  seconds if they average 5 rows, and 12 if they average 20. The page answers meanwhile.
- **Products** has your prices and costs, which you can type or import.

The shop is saved in the browser, with Undo, and can be downloaded as a file. There's no server.

It's written in Stet, whose pages are experimental. It has been tried only in Chromium.

    stet run --watch    # serves the page
    stet test           # runs the tests
    stet prove          # proves the claims

In site/src, rules/ has the pricing and its claims, state/ has what's open and saved, and views/
draws it. Start reading at rules/ledger.stet, which every discount goes through, and
rules/sharing.stet, which shares it out. rules/terms.stet says what an offer promises, for the claims,
and rules/lemmas/ has the longer proofs. The past orders are read by rules/order_import.stet and
priced by rules/report.stet.

## What's proved

The proofs are about the sums and rules in site/src/rules. They don't cover what the page hands to
those rules or how it shows their answers, and they don't rule out a calculation stopping with an
error.

For every cart and every list of offers:

- **An item used in one bundle is never used in another.** Each item that a multibuy, bundle price
  or add-on discounts is in one of that offer's bundles, and each bundle has its full number of
  items. Such an offer takes nothing off an item that's already in a bundle.
- **No price falls below zero,** and no offer raises one.
- **The savings on the items add up to the cart's discount, to the cent.** So do those on the
  receipt's lines, and the subtotal less the discount is the amount to pay.
- **No offer takes more than its limit off one cart.** One that would go over gives exactly the limit.
- Each product is rung up at its own price, as many times as the cart holds it. The offers then take
  their turns in your order, each on what the last one left.
- An offer takes nothing if it's switched off or a condition is unmet at its turn, and nothing from
  an item that it doesn't cover.
- Two offers share an item only if they're set to Stack, and never share a cart if they're set to
  Never.
- An offer that's on, has its conditions met and isn't shut out by a Never gives its whole reward, up
  to its limit. That's worked out on the items that it covers and that earlier offers left open to it.
- An add-on makes only bundles that its rules allow, each saving its percentage of one extra. No other
  set of them would save more, or as much in more bundles. Any limit is applied after that.
- Each product in the cart has one line on the receipt. The line has the right quantity, price and
  savings for its items, how many of them were sold below cost, and how much was lost on those.

**An offer's total is proved, but which items get how much of it is only partly proved.** That matters
because the below-cost flags go by each item's price. These three steps are proved, and it's only tested
that each offer uses them on the right items:

- Sharing a discount among some items gives each its share by price, to within a cent.
- Shrinking an offer to its limit keeps its items and bundles, and leaves the earlier offers' savings
  alone. Each item's saving shrinks in the same proportion, to within a cent, and each bundle saves
  what its items do.
- Given the items product by product, a saving is rounded by the rule under "How a saving is shared
  out". Gathering them by product, in the receipt's order, is only tested.

For past orders and CSV files:

- **Each past order is either counted once, whole, or left out.** It's left out only if it names a
  product that you don't have, or has over 99 of one. Otherwise it's priced with exactly its
  quantities and its membership. Matching its coupons is only tested.
- **Every total is the sum of the counted orders' own receipts, and what the offers gave away adds up
  to the discount, to the cent.** An offer that's off has zeros.
- The counted orders run from the least profit to the most, and ties keep their order.
- **A refused CSV file changes nothing.** Importing orders changes only the orders. Importing products
  changes only the products, and each one that you had keeps its place, its name and its emoji.

Reading a CSV file is only tested. That includes which files are refused, and which orders, prices
and costs come out of one.

For the rest of the page:

- The text that a shop is saved as reads back as the same shop, so long as no two of its products,
  offers and carts share an id. Saving a form, adding a cart or importing products never makes two
  share one. Keeping that text in the browser, and opening a downloaded file, are only tested.
- Stack, Separate or Never is the same seen from either offer, and changing one pair leaves the
  others alone.
- An offer that fails the check for "could apply" under Combinations would do nothing to that cart in
  any order. That Combinations leaves out no other offer is only tested.
- The page's code for discarding an unreadable save only runs after you've said yes.

## What's only tested

The generated shops in rules/drawn_shops.tests have every reward and condition, offers that are off, tied
prices, prices of a few cents and free products.

- Which items go together in a bundle, which of two equally good sets an add-on takes, and how much
  of an offer's total each item gets. Whole checkouts are compared with a plain till, on generated shops.
- That an offer picks the same items and bundles when its limit is taken away, on generated shops.
  Page tests check that the bars, Combinations and the stress test show the limited savings.
- That one more item never makes the saving smaller, when an add-on is the only offer.
- The reason that's given for an offer not applying, the items that it's shown to have used and
  passed over, and the order of a receipt's lines and savings.
- That the comparison lists every total, which is checked against trying every order of up to five
  offers. Its shorter search, for when there are too many orders, has only examples.
- That the stress test's bargains are real, and the lowest among the carts that it says it tries. For
  up to eight codes, each set that it promises is tried in a shop where only that set loses money.
- That the other edits keep a shop's ids different, that nothing new is taken for a product or an
  offer that's gone, and that a downloaded file passes the check for unknown fields.
- Each offer's own count of orders, what it gave away, and the change in takings without it. Reports
  are compared with typing in each order and switching off each offer in turn, on generated shops.
- Reading CSV, the mistakes and their rows, and the values that an import writes. A products import is
  compared with typing each row into the form.
- That orders follow a renamed product, the reasons given for leaving one out, and that old figures
  are hidden. The timings, and carrying on when the worker can't be loaded, were tried by hand.
- The forms, the browser's storage and Undo, including what a form does to another tab's work, what
  becomes of its picks when the shop is replaced, and that nothing else loses a save that
  couldn't be read.
- That no tab saves over another's work. Three tabs take random steps while storage fills and empties.
- All that's drawn. Page tests read back the receipts, bars, lists, tables and the printed text. A
  printout of several sheets, and a crash of the browser, have only been tried by hand.
- That nothing else overflows or panics. The largest cart tested has 1,188 items at $99,999.99.

## What's checked as it runs

- Amounts, counts and percentages are checked as they're typed, or read from a file. A typed limit is
  checked when its form is saved.
- A shop is refused unless its ids are all different. A file is also refused if it has an unknown
  field, such as a misspelled "conditions".
- A shop has at most 5,000 past orders, and each of their rows points at a name that's listed.

## How your work is kept

- Each change is saved at once, and outlasts a crash. A cart's name or a typed quantity counts as a
  change when you press Enter or leave its field.
- **Undo goes back 1,000 changes,** until you close or reload the page, or change the shop in another
  tab. Replacing the shop is one change, and so is each press of a cart's + or −. So download a shop
  before you replace it, if you may want it again.
- The browser asks before it leaves a shop that it had no room to save, or a form that has changes.
  It doesn't ask if a form's only change is unpicked text, or a mistyped number in a blank field.
- **No tab saves over another tab's work unless you tell it to.** If a tab has changes that it couldn't
  save, and another tab saves, the first says so and saves nothing until you choose which shop to keep.
  Meanwhile you can work in it and download its shop. Undo can't bring back the shop that you don't
  keep. If yours still doesn't fit, it stays unsaved, and the tab asks again at the other's next save.
  A browser has no lock on its storage, so two saves within a few milliseconds can still lose one.
- Escape asks before it drops a form's changes, and if you decline, the form is as you left it. An
  unchanged form closes at once, and so does Cancel.
- If another tab changes or deletes what a form is editing, the form says so, and saves yours as a
  new offer or product.
- An offer's form never passes a pick or a pair on to something that took its place in another tab.
  A product that's gone is saved as "a deleted product", and a pair with an offer that's gone is
  dropped. Something with the same id and name counts as the same. If the id has another name, the
  page can't tell a renaming from a replacement, so the form stops until you've chosen that again.
- If the saved shop can't be read, the page shows the example and keeps the text until you discard
  it. Each such text has a notice, with one button that downloads it exactly as it was and one that
  discards it, after asking. Your new work is saved as usual, unless the browser has no room for
  both. Then the text stays, and the page says that your changes couldn't be saved.
- A category or a coupon code takes the spelling that the shop already has, whatever its capitals.

## How offers are applied

The brief leaves these open, so check them against your own till.

- Each offer works on the prices that the earlier ones left. A spending threshold looks at the whole
  cart, either after earlier offers or at shelf prices, as you choose.
- A pair of offers is set to **Stack** (they can share an item), **Separate** (they can share only a
  cart) or **Never** (the first to apply shuts the other out). The form starts a new offer on Stack.
  If a file lists a pair both ways round, the listing with the smaller id first counts.
- Multibuys and bundle prices make bundles, as many as they can, from the dearest items down. A
  multibuy gives away the cheapest in each. A bundled item can still get a plain discount that stacks.
- An add-on makes the set of bundles that saves the most from the items that are open to it, without
  looking ahead to later offers. If a bundle's extra and one of its bought items each fit both sides,
  the extra can't be the dearer of the two. On a tie, it takes the set with more bundles.
- Of the sets that still tie, an add-on takes the one with the fewest extras that fit both sides, and
  makes their bundles first. Each bundle buys the items that can only be bought, and then those that
  fit both sides, dearest first. Its extra is the dearest of its kind that's left. Items of the same
  price go in the order that their products were added.
- A bundle's saving is spread over all its items by price, so a "free" item isn't flagged just for
  being the free one. Below cost is judged item by item, and exactly at cost isn't flagged.
- A bundle that would save nothing, even with no limit, isn't made. An item that's already free is
  passed over, and so is an add-on's extra that's too cheap to save a cent.
- A percentage is rounded once, on the total that it covers, and half a cent goes to the shopper.
- An item counts as used by an offer even if its share rounds to nothing. So one cent off three teas
  keeps a Separate offer off all three.
- An offer names a category by its name, and isn't told when that's renamed or emptied. If an import
  moves all of Kitchen to Kitchenware, "except Kitchen" excludes nothing, and there's no warning.
- When there are too many orders to try, Combinations tries only those that move one offer. The real
  range of totals can then be twice as wide as it shows, or more.
- The printed receipt is for you and not for a shopper, so it shows your costs, profit and losses.
- Money is in dollars, with no tax or shipping. An amount is at most $99,999.99, and a cart holds at
  most 99 of each product.

## How a saving is shared out

One rule serves for a discount on a total, for one bundle's saving and for a limit.

- An item's exact share goes by its price at that turn. For a limit, it goes by what the item would
  have saved with no limit, in whole cents. A product's exact share is that of its items together.
- Each product gets its exact share, rounded down. The cents that are left go one each to the products
  with the largest fractions, and on a tie to the one that's earlier on the receipt.
- Within a product, each item gets its own exact share, rounded down. **The product's odd cents go one
  each to its items with the largest fractions, and on a tie to the first of them,** which is the
  highest under "Item by item". So each item is less than a cent from its exact share.
- Items of one product can therefore end up a cent apart, and one be flagged while the next isn't.

## How a limit works

- Any offer can have a limit, from $0.01 to $99,999.99. It's for that offer on one cart or past order,
  with all its bundles together. A blank means none, and so does a save or a file from before limits.
- An offer is first worked out as if it had no limit. If that's over the limit, it keeps the same items
  and bundles, and each item's saving shrinks in the same proportion, so that it gives exactly the
  limit. Later offers, thresholds and the below-cost flags go by the prices that this leaves.
- A bundle saves what its items do, so bundles that were alike can end up a few cents apart. One whose
  saving shrinks to nothing is still made, and still uses its items up.
- "Offer by offer" mentions a limit only when it held the offer back, and says what the offer would
  have given. Giving exactly the limit isn't being held back.
- A limit is typed like an amount in a file, so it may have a dollar sign and commas between its
  thousands. A mistyped one stays in its field, and stops the form, until it's mended or cleared.
- A version of the page from before limits drops them from a save, and refuses a file that has them.

## What the stress test tries

- It tries your own carts, then 1 to 24 of each product, and then 1 to 4 each of every two products.
  It tries the made-up carts as a member too, if an offer that's on asks for that.
- Carts of one product get **every set of coupons if there are six codes or fewer.** With more codes
  they get none, each one, every pair and all of them, so three together could go lower. The code of
  an offer that's switched off counts among the six.
- Carts of two products get no coupon, each one and all of them, so any other set could go lower.
- It doesn't try your past orders, or build a cart to reach a threshold. So it can be green while an
  order under Past orders has an item below cost.
- After a change, the old results stay up, dimmed, until the new search ends. An old all-clear loses
  its green meanwhile, since it's about the shop as it was.
- With the example's offers it takes about 3 seconds for 50 products, and 40 for 200. More codes take
  far longer: about 20 seconds for 50 products with six, or for 12 with thirty. A thousand products
  take over 20 minutes, and 20,000 stop it with an error. Its first search shows only a progress bar.

## How files are imported

- A products file has the columns name, category, price and cost, under the product form's rules. A
  name that you have updates that product's category, price and cost. The others are added in the
  file's order, and none is removed. A repeated name is a mistake.
- An orders file has order, product and quantity, and may have coupon and member. Rows with the same
  order are one order, which has all their coupons and is a member's if any says yes. It replaces the
  earlier orders. Over 5,000 orders are refused.
- A file with any mistake, or no data, changes nothing. The page lists the first 20 mistakes by their
  rows in a spreadsheet, and counts the rest. A good import is one Undo step, unless it changes nothing.
- A file is UTF-8, with commas between its cells. The first row that isn't blank names the columns, in
  any order. Other columns, spaces around a cell and capitals are ignored, and so is a row that's blank
  in all the columns that are read.
- A row with more cells than there are columns is a mistake, even if the extra cells are blank, since
  that's what a comma outside quotes looks like. A wholly blank row is skipped, however long it is.
- A row may stop short, and the rest of it is blank. **A stray comma can't be seen in a row that stops
  short.** Under five columns, `Skillet,Kitchen,$1,250.00,800.00` is a $1.00 Skillet that costs $250.00.
- Naming a column twice is a mistake, if it's one that's read. Nothing after a broken quote is read.
- An amount may have a dollar sign, and commas between its thousands. A quantity may have the commas,
  and be written 2.00. One that's too large to store, at about 19 digits, is a mistake.
- A coupon cell holds one code, so "WELCOME15, SPRING" is one that no offer asks for. In a cart that's
  opened from an order, such a code is in capitals.
- An import doesn't say which columns it ignored, or which codes no offer asks for. Columns named
  "coupon code" or "is member" are ignored, and those orders are priced with no coupon or membership.
- Orders are told apart only by the order column, whatever its capitals. So aB3x and Ab3X are one
  order, and so are two days' order 1 if your till starts its numbers again. There's no warning.

## How past orders are counted

- Each order is priced like a cart. Its products and coupons are matched by name, whatever their
  capitals, so a coupon starts to count once an offer asks for it.
- An order is left out whole while it names a product that you don't have, or has over 99 of one.
- Renaming a product renames it in the orders. Deleting it leaves them out until a product has the
  name that it had last. A product that takes a missing name gets that name's orders, and keeps them
  if it's renamed again, so only Undo takes that back. If a shop file gives two products one name, the
  name means the first.
- An offer applied to an order if it took something off. An order loses money if its profit is below
  zero, and one that breaks even doesn't.
- While the figures are being worked out, the old ones are hidden.
- Opening an order copies it into a new cart, with a number after its name if a cart has that already.
- Orders are saved, downloaded and replaced with the shop. 100,000 rows take about a fifth of the room
  that a browser gives the page. A version of the page from before this screen doesn't keep them.
- With over 24 products, the cart editor has a search by name or category, and can show only what's in
  the cart. Neither changes the receipt.

## Stet's parts

The page uses the look, data_table, sortable, undo, icons, the uploads button, and the dialog, toast,
tab, menu, tooltip, shortcut and combobox widgets. It leaves out four that might fit:

- extra/panes, since panes fill a fixed frame, and these columns scroll as one page and stack on a phone.
- data_table's grid, since a product is checked and saved as a whole, in a form.
- data_table for the receipt and the two bar charts, which are drawings with nothing to sort.
- dialog.confirm for the question that Escape asks, since declining it would clear a mistyped number.
  That question is an AlertDialog.
