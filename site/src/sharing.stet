// The page's own address, and the litter that it asks for.
import router
import ./rules/links

pub live request = links.request_in(router.url)

// Takes the link out of the address, so that a reload doesn't ask again. A path that starts with
// two slashes would read as another site's, so that gives way to the top of this one.
pub fn drop_request() {
  router.replace(Href.on_this_site(links.page_of(router.url)) else "/")
}
