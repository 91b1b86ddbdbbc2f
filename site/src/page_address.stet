// The address of a page at a scholar's desk. It has the leaf's id and the physical side, so a
// bookmark opens the same page after a renumbering.
import ../../share/foliation { Page }

pub fn address_of(id: Str, page: Page) -> Href {
  "/read/{id}?leaf_id={page.leaf}&side={page.side.name}"
}
