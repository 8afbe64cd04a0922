import icons { Icon }
import text_search
import unicode
import widgets/menus
import ../rules/cart { Cart, Quantity, max_quantity }
import ../rules/catalog { Product }
import ../rules/money { dollars }
import ../state/bench
import ../state/document

const most_without_search = 24

pub view CartEditor(cart: Cart) {
  var search = ""
  var is_only_cart = false

  live has_search = document.shop.products.size > most_without_search
  live shelf = document.shop.products.filter(
    product => not @has_search
      or (matches(product, @search) and not (@is_only_cart and cart.quantity(product.id) == 0))
  )

  fn rename(typed: Str) {
    name = unicode.trim(typed)
    if not name.is_empty() { bench.change_cart(it => it.name = name) }
  }

  <section class="panel" aria-label="Cart">
    <header>
      <input class="cart-name" aria-label="Cart name" value={cart.name} on.change={rename(value)}/>
      <Shopper cart={cart}/>
      <menus.Menu class="ghost icon small" aria-label="Cart actions">
        view label() { <Icon name={icons.ellipsis}/> }
        <menus.MenuItem on.click={bench.add_cart(cart)}>"Duplicate cart"</menus.MenuItem>
        <menus.MenuItem on.click={bench.change_cart(it => it.quantities.clear())}>
          "Empty cart"
        </menus.MenuItem>
        <menus.MenuItem on.click={bench.remove_cart(cart.id)}>"Delete cart"</menus.MenuItem>
      </menus.Menu>
    </header>
    if @has_search {
      <div class="finder">
        <input
          type="search"
          aria-label="Search products"
          placeholder="Search by name or category"
          value={edit @search}
        />
        <label>
          <input type="checkbox" checked={edit @is_only_cart}/>"Only what's in the cart"
        </label>
      </div>
    }
    if document.shop.products.is_empty() {
      <p class="empty">"The shelves are bare. Add something under Products."</p>
    } else if @shelf.is_empty() {
      <p class="empty" role="status">"No product matches."</p>
    }
    <ul class="shelf">
      for product in @shelf {
        <Tile product={product} quantity={cart.quantity(product.id)}/>
      }
    </ul>
  </section>
}

fn matches(product: Product, search: Str) -> Bool {
  wanted = unicode.trim(search)
  wanted.is_empty()
    or text_search.contains(product.name, wanted)
    or text_search.contains(product.category, wanted)
}

view Shopper(cart: Cart) {
  offered = document.shop.coupons()

  <div class="shopper" role="group" aria-label="What the shopper shows at the till">
    // A code that no offer asks for any more is still listed, so that it can be taken out.
    for code in offered + cart.coupons.filter(it => not offered.has(it)) {
      <button
        class="small"
        aria-pressed={cart.coupons.has(code)}
        on.click={bench.change_cart(it => it.toggle_coupon(code))}
      >
        <Icon name={icons.ticket}/>
        if offered.has(code) { {code} } else { "{code} (no offer)" }
      </button>
    }
    <button
      class="small"
      aria-pressed={cart.is_member}
      on.click={bench.change_cart(it => it.is_member = not it.is_member)}
    >
      <Icon name={icons.id_card}/>"Member"
    </button>
  </div>
}

view Tile(product: Product, quantity: Quantity) {
  fn add(more: Int) { bench.change_cart(it => it.add(product.id, more)) }

  <li class="tile" class.chosen={quantity > 0}>
    <span class="emoji" aria-hidden="true">{product.emoji}</span>
    <small>{dollars(product.price.units)}</small>
    <strong data-tip="{product.name}, in {product.category}">{product.name}</strong>
    <div class="stepper">
      <button
        class="ghost"
        aria-label="Remove one {product.name}"
        disabled={quantity == 0}
        on.click={add(-1)}
      >
        "−"
      </button>
      <input
        inputmode="numeric"
        aria-label="Quantity of {product.name}"
        value={quantity}
        on.change={bench.change_cart(it => it.set_quantity(product.id, value))}
      />
      <button
        class="ghost"
        aria-label="Add one {product.name}"
        disabled={quantity == max_quantity}
        on.click={add(1)}
      >
        "+"
      </button>
    </div>
  </li>
}
