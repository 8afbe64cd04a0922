# Discount Stacking Tester

This page shows a shop owner, before a sale goes live, what happens when three-for-two meets a coupon
and a spending threshold. You build your offers, put them in order and try them on a cart. The page
shows which items each offer used, prints a receipt, and flags anything that's sold below cost. It
runs in the browser, with no server, and keeps your shop there.

## Try a sale

You need Stet, whose pages are experimental, and node 22.15 or later. The page has been tried only in
Chromium. Run this in the project's folder, and then open http://127.0.0.1:8080.

    stet run --watch

The page opens with an example shop. If you've changed that, choose **Shop**, **Go back to the
example** and **Replace**. Its Kona roast sells for $18.00 and costs you $10.50.

1. Press **Add cart**, and then press **+** under Kona roast three times. The shop already has Three
   for two, so the receipt takes $18.00 off $54.00, and leaves **$36.00** to pay.
2. Press **Add offer**. Name it Coffee week, set **Percentage** to 20, pick All of Drinks under
   **Applies to**, and press **Save offer**. It takes another $7.20, and leaves **$28.80**. Each Kona
   now goes for $9.60, so the receipt says "3 below cost" and "$2.70 lost" in red.
3. Press the pencil on Coffee week. Under **Combines with**, set Three for two to **Separate**, and
   save. The two offers no longer share an item, so the cart is back at **$36.00** and the flag goes.

That was the **Carts** screen, and there are four more. **Combinations** has every pair of offers in a
grid, and what a cart would come to with the offers in other orders. **Stress test** searches thousands
of small carts for each product's lowest price. **Past orders** prices the orders that your till
exports at today's prices and offers, and shows what each offer would have cost you. **Products** has
your prices and costs, which you can type or import.

## What is proved

`stet prove` proves these for every cart and every list of offers. The proofs don't cover what the page
hands to its rules or how it shows their answers, and they don't rule out a calculation stopping with
an error.

- **An item used in one bundle is never used in another.** A multibuy, bundle price or add-on takes
  nothing off an item that's already in a bundle. Each item that it discounts is in one of its own
  bundles, and each of those is full.
- **No price falls below zero,** and no offer raises one.
- **The savings on the items add up to the cart's discount, to the cent.** So do those on the
  receipt's lines, and the subtotal less the discount is the amount to pay.
- Each product is rung up at its own price, as many times as the cart holds it. The offers then take
  their turns in your order, each on the prices that the last one left.
- An offer takes nothing if it's switched off, has an unmet condition or is shut out by a Never.
  Otherwise it gives its whole reward, or exactly its limit if that's less. It takes only from items
  that it covers and that are still open to it, and shares an item only with offers set to Stack.
- An add-on makes only bundles that its rules allow, each saving its percentage of one extra. Before
  any limit, no other set of them would save more, or as much in more bundles.
- Given the right items, product by product, a saving's shares are rounded [as told
  below](#sharing-out-a-saving). An offer that its [limit](#limits) holds back keeps its items and
  bundles, and leaves the earlier offers' savings alone.
- Each product in the cart has one line on the receipt, with the right quantity, price and savings,
  the number sold below cost, and the loss on those.

These are proved too.

- **Each past order is either counted once, whole, or left out** for one of the [two
  reasons](#past-orders) below. A counted one has exactly its quantities and its membership.
- Every total under Past orders is the sum of the counted orders' own receipts, and what the offers
  gave away adds up to the discount. An offer that's off has zeros. The counted orders run from the
  least profit to the most, and ties keep their order.
- **A refused CSV file changes nothing.** Importing orders changes only the orders. Importing products
  changes only the products, and each one that you had keeps its place, its name and its emoji.
- A shop's saved text reads back as the same shop, so long as no two of its products, offers and carts
  share an id. Saving a form, adding a cart or importing products never makes two share one.
- A pair's setting is the same seen from either offer, and changing it leaves the other pairs alone.
- An offer that fails the check for "could apply" under Combinations would do nothing to that cart,
  wherever it stood.
- The code that discards an unreadable save runs only after you've said yes.

## What is only tested

`stet test` checks the rest, on examples and on generated shops. Those shops have every reward and
condition, offers that are off, tied prices, prices of a few cents and free products.

- **An offer's total is proved, but how much of it each item gets is partly only tested,** and the
  below-cost flags go by that. The tests cover which items go together in a bundle, which of two
  equally good sets an add-on takes, and that each offer shares its saving among the right items,
  gathered by product. They compare whole checkouts with a plain till that's written separately.
- They check that an offer picks the same items without its limit, and that one more item never
  shrinks the saving of an add-on that's the only offer.
- They check the reason that's given for an offer not applying, the items that it's shown to have used
  or passed over, and the order of a receipt's lines and savings.
- Combinations is compared with trying every order of up to five offers, which checks that it leaves
  out no offer that matters. Its shorter search has only examples.
- The stress test's bargains are checked to be real, and the lowest among the carts that it promises.
  For up to eight codes, each promised set is tried in a shop where only that set loses money.
- Past orders is compared with typing in each order and switching off each offer in turn. Matching
  coupons, each offer's own figures, following a renamed product and the reasons given for leaving an
  order out are only tested.
- Reading a CSV file is only tested, including which files are refused and what values come out. A
  products import is compared with typing each row into the form.
- The forms, Undo, the browser's storage and opening a downloaded file are only tested. So is the rule
  that other edits keep ids different, and that nothing new is taken for something that's gone. Three
  tabs take random steps while storage fills and empties, to check that none saves over another.
- Page tests read back the receipts, bars, lists, tables and printed text, and follow the example
  above. They look for overflows and panics by clicking at random, and with 1,188 items at $99,999.99.

The timings below, a printout of several sheets, a crash of the browser, and pricing past orders when
the worker can't be loaded have only been tried by hand.

## The page's rules

The brief leaves much of this open, so check it against your own till.

### Amounts and names

- Money is in dollars, with no tax or shipping. An amount is at most $99,999.99, and a cart holds at
  most 99 of each product. Numbers are checked as they're typed or read from a file.
- A limit, or an amount in a CSV file, may have a dollar sign and commas between its thousands.
- **A name that's typed or imported is matched whatever its capitals.** That goes for products,
  categories, coupon codes, and a CSV file's columns, orders, and yes or no. A category or a code takes
  the spelling that the shop already has, and a new code is put in capitals. If a shop file gives two
  products one name, the name means the first.
- An offer isn't told when a category that it names is renamed or emptied. If an import moves all of
  Kitchen to Kitchenware, "except Kitchen" excludes nothing, and there's no warning.

### Offers

- An offer has a reward, conditions and perhaps a limit. You can drag it into place, and switch it off.
- A spending threshold looks at the whole cart, either after earlier offers or at shelf prices.
- A pair of offers is set to **Stack** (they can share an item), **Separate** (they can share only a
  cart) or **Never** (the first to apply shuts the other out). A new offer starts on Stack. If a file
  lists a pair both ways round, the listing with the smaller id first counts.
- A percentage is rounded once, on the total that it covers, and half a cent goes to the shopper.
- Multibuys and bundle prices make as many bundles as they can, from the dearest items down. A multibuy
  gives away the cheapest in each. A bundled item can still get a plain discount that stacks.
- An add-on chooses its bundles without looking ahead to later offers. If a bundle's extra and one of
  its bought items each fit both sides, the extra can't be the dearer of the two.
- Of equally good sets, an add-on takes the one with the fewest extras that fit both sides, and makes
  their bundles first. Each bundle buys the items that can only be bought, and then those that fit both
  sides, dearest first. Its extra is the dearest of its kind that's left. Items of the same price go in
  the order that their products were added.
- A bundle that would save nothing, even with no limit, isn't made. An item that's already free is
  passed over, and so is an add-on's extra that's too cheap to save a cent.

### Limits

- A limit is from $0.01 to $99,999.99, and a blank means none. It's for one offer on one cart or past
  order, with all its bundles together. A mistyped one stays in its field, and stops the form's save.
- An offer is first worked out as if it had no limit. If that's too much, the limit is shared out among
  the same items. Later offers, thresholds and flags go by the prices that this leaves.
- A bundle saves what its items do, so bundles that were alike can end up a few cents apart.
- "Offer by offer" mentions a limit only when the offer would have given more, and says how much.

### Sharing out a saving

One rule serves for a discount on a total, for one bundle's saving and for a limit.

- An item's exact share goes by its price at that turn. For a limit, it goes by the whole cents that
  the item would have saved. A bundle's saving is spread over all its items, so a "free" item isn't
  flagged just for being the free one.
- Each product gets its items' exact shares together, rounded down. The cents that are left go one each
  to the products with the largest fractions, and on a tie to the one that's earlier on the receipt.
- A product's cents go to its items in the same way, and on a tie to the one that's highest under "Item
  by item". So each item is less than a cent from its exact share.
- An item or a bundle whose share comes to nothing still counts as used. So one cent off three teas
  keeps a Separate offer off all three.

### Carts and Combinations

- Below cost is judged item by item, and exactly at cost isn't flagged. Items of one product can end up
  a cent apart, so one may be flagged while the next isn't.
- The printed receipt is for you and not for a shopper, so it shows your costs, profit and losses.
- With over 24 products, the cart editor has a search by name or category, and can show only what's in
  the cart. Neither changes the receipt.
- When there are too many orders of the offers to try, Combinations tries only those that move one
  offer. The real range of totals can then be twice as wide as it shows, or more.

### The stress test

- It tries your own carts, then 1 to 24 of each product, and then 1 to 4 each of every two products.
  It tries the made-up carts as a member too, if an offer that's on asks for that.
- Carts of one product get **every set of coupons if there are six codes or fewer,** counting those of
  offers that are off. With more codes they get none, each one, every pair and all of them. Carts of
  two products get none, each one and all of them.
- Another set of coupons, or a larger or more mixed cart, could go lower. It doesn't try your past
  orders or build a cart to reach a threshold, so it can be green while a past order is flagged.
- Its first search shows only a progress bar. After a change, the old results stay up, dimmed, until
  the new search ends, and an old all-clear loses its green.
- With the example's offers it takes about 3 seconds for 50 products, and 40 for 200. More codes take
  far longer: about 20 seconds for 50 products with six, or for 12 with thirty. A thousand products
  take over 20 minutes, and 20,000 stop it with an error.

### Importing CSV files

- A products file has the columns name, category, price and cost, under the product form's rules. A
  name that you have updates that product. The others are added in the file's order, and none is
  removed. A repeated name is a mistake.
- An orders file has order, product and quantity, and may have coupon and member. It replaces the
  earlier orders. A quantity may have commas between its thousands, and be written 2.00. One that's too
  large to store, at about 19 digits, is a mistake.
- Rows with the same order are one order, which has all their coupons and is a member's if any says
  yes. So aB3x and Ab3X become one with no warning, as do two days' order 1 if your till starts again.
- A coupon cell holds one code, so "WELCOME15, SPRING" is one that no offer asks for.
- A file is UTF-8, with commas between its cells. Its first row that isn't blank names the columns, in
  any order. Naming one twice is a mistake, if it's one that's read.
- Other columns are ignored, as are spaces around a cell and a row that's blank in all the columns that
  are read. An import doesn't say which columns it ignored, or which codes no offer asks for. So with
  columns named "coupon code" or "is member", orders are priced with no coupon or membership.
- A row with more cells than there are columns is a mistake, unless it's wholly blank, since that's what
  a comma outside quotes looks like. A row may stop short, but **a stray comma can't be seen in it.**
  Under five columns, `Skillet,Kitchen,$1,250.00,800.00` is a $1.00 Skillet that costs $250.00.
- A file with any mistake, or no data, is refused. The page lists the first 20 mistakes by their rows in
  a spreadsheet, and counts the rest. Nothing after a broken quote is read.

### Past orders

- A shop has at most 5,000 orders. Each is priced like a cart, and its coupon starts to count once an
  offer asks for that code.
- An order is left out while it names a product that you don't have, or has over 99 of one.
- Renaming a product renames it in the orders. Deleting it leaves them out until a product has the name
  that it had last. A product that takes a missing name gets that name's orders, and keeps them if it's
  renamed again, so only Undo takes that back.
- An offer applied to an order if it took something off. An order loses money if its profit is below
  zero, and one that breaks even doesn't.
- Opening an order copies it into a new cart, with a number after its name if a cart has that already.
- While the figures are being worked out, the old ones are hidden and the page still answers. With 200
  products and 10 offers, 5,000 orders take about 3 seconds if they average 5 rows, and 12 for 20.

### Saving and Undo

- Each change is saved at once, and outlasts a crash. A cart's name or a typed quantity counts as a
  change when you press Enter or leave its field.
- **Undo goes back 1,000 changes,** until you close or reload the page, or change the shop in another
  tab. A press of + or − is one change, and so is an import that changes anything, or replacing the
  shop. So download a shop before you replace it, if you may want it again.
- Past orders are saved, downloaded and replaced with the shop. 100,000 rows take about a fifth of the
  room that a browser gives the page.
- A save or a shop file is refused if its ids clash, or if an order's row points at no listed name. A
  file is also refused if it has an unknown field, such as a misspelled "conditions".
- A shop from before limits or past orders opens with none. A version of the page from before either
  drops them from a save, and refuses a file that has them.
- If the saved shop can't be read, the page shows the example and keeps the text. Each such text has a
  notice, from which you can download it exactly as it was, or discard it. New work is saved as usual,
  unless there's no room for both. Then the text stays, and the page says that it couldn't save.
- The browser asks before it leaves a shop that it had no room to save, or a form that has changes.
  It doesn't ask if a form's only change is unpicked text, or a mistyped number in a blank field.
- Escape asks before it drops a form's changes, and if you decline, the form is as you left it. An
  unchanged form closes at once, and so does Cancel.

### Several tabs

- **No tab saves over another tab's work unless you tell it to.** If a tab has changes that it couldn't
  save, and another tab saves, the first says so and saves nothing until you choose which shop to keep.
  Meanwhile you can work in it and download its shop. Undo can't bring back the shop that you don't
  keep. If yours still doesn't fit, it stays unsaved, and the tab asks again at the other's next save.
- A browser has no lock on its storage, so two saves within a few milliseconds can still lose one.
- If another tab changes or deletes what a form is editing, the form says so, and saves yours as a new
  offer or product.
- An offer's form never passes a pick or a pair on to something that took its place in another tab. A
  product that's gone is saved as "a deleted product", and a pair with an offer that's gone is dropped.
  Something with the same id and name counts as the same. If the id has another name, the form stops
  until you've chosen that again.

## Finding your way in the code

In site/src, rules/ has the pricing and its claims, state/ has what's open and saved, views/ draws it,
and testing/ has the page tests' helpers. Start reading at rules/ledger.stet, which every discount goes
through. rules/terms.stet and rules/specs/ have the words that the claims use, and rules/lemmas/ has
the longer proofs. Keep those words, and the tests' slow models, apart from the code that they check.

The page uses Stet's look, data_table, sortable, undo, icons, the uploads button, and the dialog, toast,
tab, menu, tooltip, shortcut and combobox widgets. It leaves out four parts that might fit.

- extra/panes fills a fixed frame, but these columns scroll as one page and stack on a phone.
- data_table's grid edits a cell at a time, but a product is checked and saved as a whole, in a form.
- data_table isn't used for the receipt or the two bar charts, which are drawings with nothing to sort.
- dialog.confirm would clear a mistyped number when it's declined, so Escape asks with an AlertDialog.
