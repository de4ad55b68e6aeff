// How a head buyer gives a closed sample another try, and how everyone moves between the two.
import messages { translate }
import router
import ../../src/tries { Link, Links }

table Say                 | text: Literal? {
  another_try(name: Text) | `Another try at {name}`
  tried_again(name: Text) | `Tried again as {name}`
}

Say is translated

pub view TryLinks(links: Links) {
  if links.earlier is some(link) {
    <TryLink link={link} words={say(:another_try(link.name))}/>
  }
  if links.next is some(link) {
    <TryLink link={link} words={say(:tried_again(link.name))}/>
  }
}

view TryLink(link: Link, words: Str) {
  <a
    class="try-link as-typed"
    href={if link.is_draft { "/desk/drafts/{link.id}" } else { "/samples/{link.id}" }}
  >
    {words}
  </a>
}

pub view TryAgainButton(sample_id: Text) {
  <button
    class="end"
    on.click={
      draft_id = await Server.tries.add(sample_id)
      router.push("/desk/drafts/{draft_id}")
    }
  >
    {translate("Try again")}
  </button>
}
