import codec
import test_tabs { css }
import server/scenarios { anonymous, becomes_true }
import ./account { joined }
import ./drafts { dress, head_buyer }
import ./main { play }

with scenarios, test_tabs

// A picture of one pixel.
pub fn png() -> List<u8> {
  encoded = "iVBORw0KGgoAAAANSUhEUgAAAAEAAAABCAYAAAAfFcSJAAAADUlEQVR42mP8z8BQDwAEhQGAhKmMIQAAAABJRU5ErkJggg=="
  codec.from_base64(encoded) else panic("that's base64")
}

pub fn setting_photo(id: Text, bytes: List<u8> = png()) -> calls.ExportCall<()> {
  Server.photos.set(id, calls.Upload {
    client_file_name: "a.png",
    client_content_type: "image/png",
    bytes,
  })
}

test "the team sees a photo only once the vote opens, and then it can't be changed" {
  play(() => {
    (hale, ali) = (head_buyer(), joined("Ali"))
    draft_id = hale.send(Server.drafts.add(dress("Coat")))
    hale.send(setting_photo(draft_id))
    expect hale.get("/photos/{draft_id}").status() == 200
    expect ali.get("/photos/{draft_id}").status() == 404
    expect ali.send(setting_photo(draft_id)) fails e and e.kind is :forbidden

    id = hale.send(Server.samples.open_vote(Seen.of(hale.send(Server.drafts.get(draft_id)))))
    expect ali.get("/photos/{id}").status() == 200
    expect anonymous().get("/photos/{id}").status() == 401
    expect hale.send(setting_photo(id)) fails e and e.kind is :not_found
    expect hale.get("/photos/{hale.send(Server.samples.withdraw(id))}").status() == 200
  })
}

test "the server refuses a file that only claims to be a picture" {
  play(() => {
    hale = head_buyer()
    fake = setting_photo(hale.send(Server.drafts.add(dress("Coat"))), "<script></script>".bytes)
    expect hale.send(fake) fails e and e.message == "Choose a JPEG, PNG or WebP picture."
  })
}

test "a head buyer adds a photo, which is sent as a JPEG, and removes it" {
  set_time_limit(2m)
  play(() => {
    hale = head_buyer()
    id = hale.send(Server.drafts.add(dress("Coat")))
    tab = hale.open_tab("/desk/drafts/{id}")
    tab.add_file("notes.png", "image/png", "not a picture".bytes)
    tab.drop_files(css(".picture"), ["notes.png"])
    expect becomes_true(20s, () => tab.has_text(css("main"), "Choose a JPEG, PNG or WebP picture."))

    tab.add_file("coat.png", "image/png", png())
    tab.drop_files(css(".picture"), ["coat.png"])
    expect becomes_true(20s, () => tab.count(css(".picture img")) == 1)
    expect hale.get("/photos/{id}").header("content-type") == "image/jpeg"
    tab.click("Remove the photo")
    expect tab.count(css(".picture .sketch")) == 1 and hale.get("/photos/{id}").status() == 404
  })
}
