// Rewrites that factor shared sources out of the products in a sum. The simplifier also applies
// them to the reversed graph, which factors out shared targets.
import ./terms { Id, Product, Terms }

// `a * x + a * y` becomes `a * (x + y)`.
pub fn factor_whole(edit terms: Terms, products: [Product]) -> List<Id> {
  var rights_of = Map<Id, List<Id>>()
  for product in products {
    rights_of.get_or_insert(product.left, []).push(product.right)
  }

  rights_of.map((left, rights) => terms.product(Product { left, right: terms.sum(rights) }))
}
