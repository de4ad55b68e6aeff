import test_tabs { BrowserTab, css }
import server/scenarios { TestClient, anonymous, becomes_true, wait }
import ../share/garment { Name }
import ./helpers {
  all_drafted, collection_in_preparation, drafted, head_buyer, joined, open_draft, png,
  setting_photo, signed_in,
}
import ./main { play }

with scenarios, test_tabs

test "the team sees a photo only once the vote opens, and then it can't be changed" {
  play(() => {
    (hale, ali) = (head_buyer(), joined("Ali"))
    draft_id = drafted(hale, "Coat")
    hale.send(setting_photo(draft_id))
    expect hale.get("/photos/{draft_id}").status() == 200
    expect ali.get("/photos/{draft_id}").status() == 404
    expect ali.send(setting_photo(draft_id)) fails e and e.kind is :forbidden

    id = open_draft(hale, draft_id)
    expect ali.get("/photos/{id}").status() == 200
    expect anonymous().get("/photos/{id}").status() == 401
    expect hale.send(setting_photo(id)) fails e and e.kind is :not_found
    expect hale.get("/photos/{hale.send(Server.samples.withdraw(id))}").status() == 200
  })
}

test "the server refuses a file that only claims to be a picture" {
  play(() => {
    hale = head_buyer()
    fake = setting_photo(drafted(hale, "Coat"), "<script></script>".bytes)
    expect hale.send(fake) fails e and e.message == "Choose a JPEG, PNG or WebP picture."
  })
}

test "a head buyer adds a photo, which is sent as a JPEG, and removes it" {
  set_time_limit(2m)
  play(() => {
    hale = head_buyer()
    id = drafted(hale, "Coat")
    tab = hale.open_tab("/desk/drafts/{id}")
    tab.add_file("notes.png", "image/png", "not a picture".bytes)
    tab.drop_files(css(".picture"), ["notes.png"])
    expect becomes_true(20s, () => tab.has_text(css("main"), "Choose a JPEG, PNG or WebP picture."))

    tab.add_file("coat.png", "image/png", png())
    tab.drop_files(css(".picture"), ["coat.png"])
    expect becomes_true(20s, () => tab.count(css(".picture img")) == 1)
    expect hale.get("/photos/{id}").header("content-type") == "image/jpeg"
    tab.click("Remove the photo")
    expect tab.count(css(".picture .sketch")) == 1 and hale.get("/photos/{id}").status() == 404
  })
}

// ## Photos that are on their way, or have failed

// These tests tell photos apart by their widths. This is a black bitmap that's one pixel high.
fn bitmap(width: u8) -> List<u8> {
  var bytes = concat(["BM"])
  size = 4 * u32(width)
  for field in [54 + size, 0, 54, 40, u32(width), 1, 0x20_0001, 0, size, 0, 0, 0, 0] {
    bytes.put_le32(field)
  }

  bytes + List.filled(Int(size), u8(0))
}

fn choose(tab: BrowserTab, width: u8) {
  tab.add_file("{width}.bmp", "image/bmp", bitmap(width))
  tab.drop_files(css(".picture"), ["{width}.bmp"])
}

// The width of the photo that the page saved. It's 0 for `png()`, and none if there's no photo.
fn saved_width(viewer: TestClient, id: Text) -> Int? {
  reply = viewer.get("/photos/{id}")
  if reply.status() == 404 { return none }
  if reply.header("content-type") == "image/png" { return 0 }
  jpeg = reply.bytes()
  frame = jpeg.find_bytes([0xff, 0xc0, 0x00, 0x11]) else panic("a JPEG has a frame")
  Int(jpeg.be16(frame + 7) else panic("a frame has a width"))
}

fn go_to(tab: BrowserTab, name: Str) {
  tab.click("Desk")
  tab.click(name)
}

fn has_failed(tab: BrowserTab) -> Bool { tab.count(css(".uploads [data-stage=failed]")) == 1 }

fn choose_offline(tab: BrowserTab, width: u8) {
  tab.set_network(:offline)
  choose(tab, width)
  expect becomes_true(2m, () => has_failed(tab))
  tab.set_network(:ok)
}

test "a failed photo holds up its own vote and no other photo, and is sent again alone" {
  set_time_limit(2m)
  play(() => {
    hale = head_buyer()
    (coat, skirt) = (drafted(hale, "Coat"), drafted(hale, "Skirt"))
    tab = hale.open_tab("/desk/drafts/{coat}")
    choose_offline(tab, 1)
    go_to(tab, "Skirt")
    choose(tab, 2)
    expect becomes_true(20s, () => saved_width(hale, skirt) == 2)
    expect becomes_true(20s, () => tab.is_enabled("Open the vote"))
    signed_in("admin").send(setting_photo(skirt))

    go_to(tab, "Coat")
    expect has_failed(tab) and tab.is_disabled("Open the vote")
    expect tab.is_visible("Waiting for this photo to be saved or removed: Coat")
    tab.click(css(".uploads button", text: "Try again"))
    expect becomes_true(20s, () => tab.is_enabled("Open the vote"))
    wait(1m)
    expect saved_width(hale, coat) == 1 and saved_width(hale, skirt) == 0
  })
}

test "a collection waits for each photo that's on its way, and names it" {
  set_time_limit(2m)
  play(() => {
    hale = head_buyer()
    tab = hale.open_tab("/desk/collections/{collection_in_preparation(hale, ["Coat", "Skirt"])}")
    for (name, width) in [("Coat", u8(1)), ("Skirt", u8(2))] {
      tab.click(name)
      tab.set_network(:late_request(20s), only: "photos/set")
      choose(tab, width)
      expect becomes_true(2s, () => tab.count(css(".uploads [data-stage=sending]")) == 1)
      wait(5s)  // A link waits a few seconds for a save that's on its way.
      tab.click("Collection: Summer")
    }

    expect tab.is_disabled("Open the votes")
    expect tab.is_visible("Waiting for these photos to be saved or removed: Coat, Skirt")
    expect becomes_true(1m, () => tab.is_enabled("Open the votes"))
    tab.click("Open the votes")
    tab.click("Open them")
    expect hale.send(Server.samples.list_open()).map(it => saved_width(hale, it.sample.id))
      == [some(1), some(2)]
  })
}

test "a newer photo replaces one that failed, which is no longer offered or sent" {
  set_time_limit(2m)
  play(() => {
    hale = head_buyer()
    tee = drafted(hale, "Tee")
    tab = hale.open_tab("/desk/drafts/{tee}")
    choose_offline(tab, 1)
    choose(tab, 2)
    expect becomes_true(20s, () => tab.count(css(".uploads li")) == 0)
    wait(2m)
    expect saved_width(hale, tee) == 2 and tab.is_enabled("Open the vote")
  })
}

test "a newer photo replaces one that was refused, or whose replies were lost" {
  set_time_limit(2m)
  play(() => {
    hale = head_buyer()
    tee = drafted(hale, "Tee")
    tab = hale.open_tab("/desk/drafts/{tee}")
    if each(true, false) {
      tab.add_file("notes.png", "image/png", "not a picture".bytes)
      tab.drop_files(css(".picture"), ["notes.png"])
      expect becomes_true(20s, () => has_failed(tab))
    } else {
      tab.set_network(:lost_reply(100), only: "photos/set")
      choose(tab, 1)
      wait(each(5s, 28s, 3m))
    }

    expect tab.is_disabled("Open the vote")
    choose(tab, 2)
    wait(each(0s, 15s))
    tab.set_network(:ok)
    wait(3m)
    expect saved_width(hale, tee) == 2 and tab.is_enabled("Open the vote")
  })
}

test "a failed photo whose draft has gone is shown on the Desk, unless she deleted that herself" {
  set_time_limit(2m)
  play(() => {
    (hale, admin) = (head_buyer(), signed_in("admin"))
    tab = hale.open_tab("/desk")
    for name in ["Tee", "Coat"] {
      id = drafted(hale, Name.of(name) else panic("that's short"))
      go_to(tab, name)
      choose_offline(tab, 1)
      if name == "Tee" {
        tab.click("Delete")
        tab.click("Delete it")
      } else {
        _ = open_draft(admin, id)
      }
    }

    tab.click("Desk")
    expect becomes_true(20s, () => has_failed(tab))
    expect tab.is_visible(
      "This photo isn't saved, and its draft has been deleted or put to the vote."
    )
    tab.click("Remove")
    expect tab.count(css(".uploads")) == 0
  })
}

// What Hale and Admin can do to the photo of one of two drafts.
type Which = coat | skirt
type Link = good | slow_request | slow_reply | down
type Step = choose(Which, Link) | try_again(Which) | remove(Which) | admin_sets(Which)
type Steps = List<Step> where it.size <= 5

// A draft's photo by the rules in NOTES.md, once nothing is on its way.
data Expected { saved: Int? = none, failed: Int? = none }

fn wait_for_photos(tab: BrowserTab) {
  for which in Which.all {
    go_to(tab, which.name)
    expect becomes_true(3m, () => tab.count(css(".uploads li:not([data-stage=failed])")) == 0)
  }
}

fn play_out(steps: [Step]) {
  play(() => {
    (hale, admin) = (head_buyer(), signed_in("admin"))
    ids = all_drafted(hale, ["coat", "skirt"])
    tab = hale.open_tab("/desk")
    var model = [Expected {}, Expected {}]
    for i, step in steps {
      // Only another choice over a working link races with the photos that are on their way.
      if step is not :choose(_, :good | :slow_request | :slow_reply) { wait_for_photos(tab) }
      match step {
        :choose(which, link) => {
          width = u8(i + 1)
          go_to(tab, which.name)
          if link is :down {
            tab.set_network(:offline)
            choose(tab, width)
            expect becomes_true(2m, () => has_failed(tab))
            expect tab.has_text(css(".uploads"), "{width}.bmp")
            tab.set_network(:ok)
            model[Int(which)].failed = width
          } else {
            if link is :slow_request { tab.set_network(:late_request(20s), optional: true) }
            if link is :slow_reply { tab.set_network(:late_reply(20s), optional: true) }
            choose(tab, width)
            expect becomes_true(1s, () => {
              tab.count(css(".uploads li", showing: "{width}.bmp")) == 1
                or saved_width(hale, ids[Int(which)]) == i + 1
            })

            wait(2s)
            model[Int(which)] = Expected { saved: width }
          }
        }
        :try_again(which) | :remove(which) => {
          failed = model[Int(which)].failed.take() else continue
          go_to(tab, which.name)
          label = if step is :remove(_) { "Remove" } else { "Try again" }
          tab.click(css(".uploads button", text: label))
          if step is :try_again(_) { model[Int(which)].saved = failed }
        }
        :admin_sets(which) => {
          admin.send(setting_photo(ids[Int(which)]))
          model[Int(which)].saved = 0
        }
      }
    }

    wait_for_photos(tab)
    wait(1m)  // Nothing that was replaced arrives late.
    for which in Which.all {
      Expected { saved, failed } = model[Int(which)]
      go_to(tab, which.name)
      expect saved_width(hale, ids[Int(which)]) == saved
      expect has_failed(tab) == (failed is not none)
      expect tab.is_disabled("Open the vote") == (failed is not none)
    }
  })
}

test "each draft ends with the last photo that was chosen for it, or shows that as failed" (
  steps: Steps,
) {
  set_time_limit(5m)
  play_out(steps)
}

// A scene is only given a few drawn inputs, unless the tests are thorough.
test "a photo that's chosen while another is in trouble is saved, or shown as failed" {
  set_time_limit(5m)
  play_out([
    :choose(:coat, each(Link.slow_request, :slow_reply, :down)),
    :choose(each(Which.coat, :skirt), each(Link.good, :down)),
  ])
}
