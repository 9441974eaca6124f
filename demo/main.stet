// Builds the policy of a shop's checkout page, and then shows what an unruly component is told.
import csp { Component, Limits, Nonce }

fn checkout_page() -> List<Component> {
  [
    Component(
      "layout",
      "default-src 'self'; script-src 'nonce'; object-src 'none'; base-uri 'none'",
    ),
    Component("payment", "script-src https://js.pay.example; frame-src https://js.pay.example"),
    Component("map", "img-src https://*.tiles.example data:; style-src-attr 'unsafe-inline'"),
    Component("store finder", "img-src https://eu.tiles.example/pins/; connect-src 'self'"),
  ]
}

fn main() {
  limits = Limits("script-src 'self' 'nonce' https://*.pay.example", max_bytes: 4096)

  // Merge once, when the program starts.
  policy = csp.merge(checkout_page(), limits)

  // Make a new nonce for each response.
  nonce = Nonce.from_bytes(Random.bytes(16))
  script = "<script nonce=\"{nonce.token}\">startCheckout()</script>"
  Console.print("{csp.header_name}: {policy.header(nonce)}\n\n{script}\n")

  for entry in policy.entries() { Console.print("{entry}") }

  advert = Component("advert", "script-src 'unsafe-inline' https://ads.example")
  _ = csp.merge(checkout_page() + [advert], limits) catch csp.Rejected(rejected) {
    Console.print("\nWith the advert:\n{rejected}")
    return
  }
}
