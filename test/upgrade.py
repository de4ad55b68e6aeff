#!/usr/bin/env python3
"""Starts the built server on data that earlier releases wrote.

first_release.tar.gz is from commit 29f6f32, which saved no senders or names, after these steps. Admin
invited Hale as a head buyer, and Ali, Can and Ece as team members, who all joined. Ali voted yes
and Can no on Coat, whose target was 100, and Hale closed the vote and entered 60 sold of 60. They
voted the same way on Skirt, whose verdict was no, 4 to 6. Admin invited Nur, who hasn't joined.

free_names.tar.gz is from commit a9d509e, when a name could hold anything. Hale is a head buyer, and
Ali, Can and Ece are called "Ali Kaya", "AliKaya" and "Ece (tasarım)". Those three voted yes on Coat,
which has closed. Hale invited "Nur (depo)", who hasn't joined.
"""
import os, subprocess, tempfile

from built_server import Server, check, signed_in

HERE = os.path.dirname(os.path.abspath(__file__))


def person(name):
    return signed_in(name, f"{name.lower()}@example.com")


def id_of(admin, name):
    [id] = [row["id"] for row in admin.call("people/list") if row["name"] == name]
    return id


def waiting(admin):
    """Returns the sender of each waiting invitation, by the name of the person invited."""
    return {row["name"]: row.get("invited_by") for row in admin.call("people/list") if row["is_invited"]}


def review(viewer, name):
    [id] = [row["sample"]["id"] for row in viewer.call("archive/list") if row["sample"]["garment"]["name"] == name]
    return viewer.call("samples/get", id=id)["stage"]["closed"]


def an_old_run_that_sold_out_moves_no_weight_and_no_verdict():
    for voter in [person("Ali"), person("Can")]:
        check(voter.call("history/my_weight"), 5)
        check(review(voter, "Skirt")["verdict"]["weighted"], dict(yes=4, no=6))


def old_verdicts_and_entries_show_todays_names():
    hale, ali = person("Hale"), person("Ali")
    hale.call("outcomes/record", seen=review(hale, "Coat")["standing"], outcome="in_production")
    hale.call("account/rename", change=dict(was="Hale", now="Hale Demir"))
    ali.call("account/rename", change=dict(was="Ali", now="Ali Kaya"))
    coat = review(ali, "Coat")
    check([(vote["name"], vote.get("name_now")) for vote in coat["verdict"]["votes"]], [("Ali Kaya", None), ("Can", None)])
    check((coat["verdict"]["closed_by"], coat["verdict"].get("closed_by_now")), ("Hale Demir", None))
    check([(entry["entered_by"], entry.get("entered_by_now")) for entry in coat["log"]], [("Hale", "Hale Demir"), ("Hale Demir", None)])


def old_samples_are_in_no_collection_and_a_new_one_is_ranked():
    hale = person("Hale")
    garment = dict(name="Tee", price=900, target=100)
    plan = dict(name="Summer", places=1, weeks=8, draft_ids=[hale.call("drafts/add", garment=garment) for _ in range(2)])
    id = hale.call("collections/open_votes", seen=hale.call("plans/get", id=hale.call("plans/add", plan=plan)))
    for row, choice in zip(hale.call("samples/list_open"), ["no", "yes"]):
        hale.call("voting/cast", id=row["sample"]["id"], choice=choice)
    hale.call("verdicts/close_collection", id=id)
    check([row["placing"]["pick"] for row in hale.call("collections/get", id=id)["stage"]["closed"]], ["picked", "not_picked"])
    check(["collection" in hale.call("samples/get", id=row["sample"]["id"]) for row in hale.call("archive/list")], [True, True, False, False])


def an_old_sample_has_no_links_and_can_be_tried_again():
    hale = person("Hale")
    skirt = hale.call("archive/list")[0]["sample"]
    check(hale.call("tries/links", id=skirt["id"]), {})
    draft = hale.call("drafts/get", id=hale.call("tries/add", id=skirt["id"]))
    check(draft["garment"], skirt["garment"])
    check(hale.call("tries/links", id=skirt["id"]), dict(next=dict(id=draft["id"], name="Skirt", is_draft=True)))


def an_old_invitation_ends_when_a_head_buyer_is_disabled():
    admin = person("Admin")
    admin.call("people/set_disabled", id=id_of(admin, "Ece"), is_disabled=True)
    check(waiting(admin), dict(Nur=None))
    admin.call("people/set_disabled", id=id_of(admin, "Hale"), is_disabled=True)
    check(waiting(admin), {})


def an_old_invitation_ends_when_an_admin_is_demoted():
    admin = person("Admin")
    admin.call("people/invite", name="Derya", email="derya@example.com", role="admin")
    admin.call("people/set_role", id=id_of(admin, "Derya"), role="buyer")  # She can't have sent it.
    admin.call("people/set_role", id=id_of(admin, "Hale"), role="admin")
    check(waiting(admin), dict(Nur=None, Derya="Admin"))
    admin.call("people/set_role", id=id_of(admin, "Hale"), role="buyer")
    check(waiting(admin), dict(Derya="Admin"))


def an_old_invitation_that_is_sent_again_has_a_sender():
    admin = person("Admin")
    admin.call("people/invite", name="Nur", email="nur@example.com", role="member")
    admin.call("people/set_disabled", id=id_of(admin, "Hale"), is_disabled=True)
    check(waiting(admin), dict(Nur="Admin"))


def old_names_stay_and_their_owners_can_vote():
    hale, names = person("Hale"), ["Ali Kaya", "AliKaya", "Ece (tasarım)"]
    draft = hale.call("drafts/add", garment=dict(name="Skirt", price=900, target=100))
    id = hale.call("samples/open_vote", seen=hale.call("drafts/get", id=draft))
    for voter in ["Ali", "Can", "Ece"]:
        person(voter).call("voting/cast", id=id, choice="no")
    hale.call("verdicts/close", id=id)
    for sample in ["Coat", "Skirt"]:
        check(sorted(vote["name"] for vote in review(hale, sample)["verdict"]["votes"]), names)

    person("Ece").call("account/rename", change=dict(was=names[2], now=names[2]))
    hale.call("people/invite", name="Nur (depo)", email="nur@example.com", role="member")


def old_names_are_taken_and_cannot_be_given_again():
    hale, can = person("Hale"), person("Can")
    hale.call("people/invite", name="Deniz", email="deniz@example.com", role="member")
    hale.is_refused("Someone else has", "people/invite", name="Ece Tasarım", email="new@example.com", role="member")
    can.call("account/rename", change=dict(was="AliKaya", now="Ali Demir"))
    can.is_refused("Someone else has", "account/rename", change=dict(was="Ali Demir", now="AliKaya"))


def run(old_data, cases):
    for case in cases:
        with tempfile.TemporaryDirectory() as folder:
            subprocess.run(["tar", "-xzf", os.path.join(HERE, old_data), "-C", folder], check=True)
            server = Server(folder)
            try:
                server.start()
                case()
            finally:
                server.kill()


run("first_release.tar.gz", [
    an_old_run_that_sold_out_moves_no_weight_and_no_verdict,
    old_verdicts_and_entries_show_todays_names,
    old_samples_are_in_no_collection_and_a_new_one_is_ranked,
    an_old_sample_has_no_links_and_can_be_tried_again,
    an_old_invitation_ends_when_a_head_buyer_is_disabled,
    an_old_invitation_ends_when_an_admin_is_demoted,
    an_old_invitation_that_is_sent_again_has_a_sender,
])
run("free_names.tar.gz", [old_names_stay_and_their_owners_can_vote, old_names_are_taken_and_cannot_be_given_again])
