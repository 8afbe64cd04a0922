# Discount Stacking Tester

A page for a shop owner who wants to know, before a sale goes live, what happens when three-for-two
meets a coupon and a spending threshold. It opens with an example shop whose sale has a flaw to find.

- **Offers** are built from a reward, conditions, and the other offers that they may combine with.
  Drag them into order, and switch them on and off.
- **Carts** shows what the offers do to a cart: a bar for each item, the bundles that each offer
  made, why an offer didn't apply, and a receipt to print. Anything sold below cost is flagged in red.
- **Combinations** has every pair of offers in a grid, and what a cart would come to in other orders.
- **Stress test** tries thousands of small carts, and reports the lowest price that it found for each
  product. It's a search, so a larger or more mixed cart could go lower.
- **Products** has your prices and costs.

The shop is saved in the browser, with Undo, and can be downloaded as a file. There's no server.

It's written in Stet, whose pages are experimental. It has been tried only in Chromium.

    stet run --watch    # serves the page
    stet test           # runs the tests
    stet prove          # proves the claims

In site/src, rules/ has the pricing and its claims, state/ has what's open and saved, and views/
draws it. Start reading at rules/ledger.stet, which every discount goes through.

## What's proved

These hold for every cart and every list of offers, whenever a receipt is worked out.

- **An item used in one bundle is never used in another.** An offer that makes bundles takes nothing
  off an item that's already in one.
- **No price falls below zero,** and no offer raises one.
- **The savings on the items add up to the cart's discount, to the cent.** So do those on the
  receipt's lines, and the subtotal less the discount is the amount to pay.
- Two offers share an item only if they're set to Stack, and never share a cart if they're set to
  Never.
- A receipt flags exactly as many items as were sold below cost.
- The function that spreads a discount gives each price its proportional share, to within a cent.

## What's only tested

- Whether an offer's conditions are met, which items its reward picks and how much it asks for. These
  have worked examples, and the rewards are compared with a plain model on generated sales.
- That each saving and flag is on the right line of the receipt, under the right offer's name.
- The comparison of orders, the stress test, the forms, saving and Undo.
- All that's drawn. Page tests read back the receipts, bars, lists and tables. Printing has no test.
- That nothing overflows or panics. The largest cart tested has 1,188 items at $99,999.99.

## How offers are applied

The brief leaves these open, so check them against your own till.

- Each offer works on the prices that the earlier ones left. A spending threshold looks at the whole
  cart, either after earlier offers or at shelf prices, as you choose.
- A pair of offers is set to **Stack** (they can share an item), **Separate** (they can share only a
  cart) or **Never** (the first to apply shuts the other out). The form starts a new offer on Stack.
- Multibuys, bundle prices and add-ons make bundles, as many as they can, from the dearest items
  down. A multibuy gives away the cheapest in each. An add-on first uses the items that fit only one
  of its two sides. A bundled item can still get a plain discount that stacks.
- A bundle's saving is spread over all its items by price, so a "free" item isn't flagged just for
  being the free one. Below cost is judged item by item, and exactly at cost isn't flagged.
- A bundle that would save nothing isn't made, and an item that's already free is passed over.
- A percentage is rounded once, on the total that it covers, and half a cent goes to the shopper.
- Money is in dollars, with no tax or shipping. An amount is at most $99,999.99, and a cart holds at
  most 99 of each product.

## Stet's parts

The page uses the look, data_table, sortable, undo, icons, the uploads button, and the dialog, toast,
tab, menu, tooltip, shortcut and combobox widgets. It leaves out three that might fit:

- extra/panes, since panes fill a fixed frame, and these columns scroll as one page and stack on a phone.
- data_table's grid, since a product is checked and saved as a whole, in a form.
- data_table for the receipt and the two bar charts, which are drawings with nothing to sort.
