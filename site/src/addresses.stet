// The address of link_screen.stet's screen, which several others lead to.
pub fn link_address(quantity_id: Str, number: Int) -> Href {
  "/quantities/{quantity_id}/links/{number}"
}
