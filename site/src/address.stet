// The page's address names the wild mountain that's open, so that it can be reloaded and shared.
import browser
import router
import ./rules/wild/grades { Wild }

pub fn wild() -> Wild? { grades.from_slug(try router.query("wild")) }

// True if it asks for a mountain that doesn't exist.
pub fn is_broken() -> Bool { router.query("wild") is not none and wild() is none }

pub fn link(shown: Wild) -> Text { "{window.origin}{path(shown)}" }

fn path(shown: Wild) -> Href { "/?wild={shown.slug()}" }

// This replaces the address, so the browser's history doesn't grow.
pub fn show(shown: Wild?) {
  if shown is some(open) {
    if router.url != path(open) { router.replace(path(open)) }
  } else if router.query("wild") is not none {
    router.replace("/")
  }
}
