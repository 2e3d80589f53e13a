import json
import keys
import random
import sql
import tasks
import server/scenarios
import ./firm { Firm, conflict, with_server }

with scenarios
with Keys, keys.KeyChecks = firm.fake_keys()

test "compliance staff add companies and markets, and partners can look them up" {
  with_server(() => {
    staff = Firm()
    for path in ["/companies", "/markets"] {
      expect staff.compliance.post(path, `{"name":"Café"}`).status() == 201
      expect conflict(staff.compliance.post(path, `{"name":" CAFÉ"}`)) == "name_taken"
      expect staff.partner.post(path, `{"name":"Tea"}`).status() == 403
      expect staff.partner.get(path).json_at("items") == `[{"id":1,"name":"Café"}]`
      expect staff.scheduler.get(path).status() == 403
    }
  })
}

test "a company is found by part of its name" {
  with_server(() => {
    staff = Firm()
    (_, id) = (staff.add_company("Acme Air"), staff.add_company("Bolt Bank"))
    found = staff.partner.get("/companies?name=BANK")
    expect found.int_at("items.size") == 1 and found.int_at("items.0.id") == id
    expect staff.partner.get("/companies?name=%25").int_at("items.size") == 0
  })
}

fn search_for(staff: Firm, part: Str) -> List<Named> {
  found = staff.partner.get("/companies?name={part.percent_encode()}&limit=100")
  json.decode<List<Named>>(found.json_at("items"))
}

test "spaces at the ends of a name don't count, and those inside it do" {
  with_server(() => {
    staff = Firm()
    _ = staff.add_market("Air Freight")
    expect conflict(staff.compliance.post("/markets", firm.named(" air freight "))) == "name_taken"
    for name in ["air  freight", "air\u{a0}freight"] {
      expect staff.compliance.post("/markets", firm.named(name)).status() == 201
    }
  })
}

test "Turkish names that differ only in case are the same name" {
  with_server(() => {
    staff = Firm()
    for (path, saved, again) in [
      ("/markets", "Havacılık", "HAVACILIK"),
      ("/markets", "İpek", "ipek"),
      ("/companies", "Türk Hava Yolları", "TÜRK HAVA YOLLARI"),
    ] {
      expect staff.compliance.post(path, firm.named(saved)).status() == 201
      expect conflict(staff.compliance.post(path, firm.named(again))) == "name_taken"
    }

    _ = staff.add_company("Turk Hava Yolları")
    expect search_for(staff, "YOLLARI").map(found => found.name)
      == ["Türk Hava Yolları", "Turk Hava Yolları"]
  })
}

// Each row has the ways to type one letter, which no other row's is the same as.
const letters: List<List<Text>> = [
  ["i", "I", "ı", "İ", "I\u{307}", "i\u{307}"],
  ["î", "Î", "i\u{302}", "ı\u{302}", "İ\u{302}"],
  ["ị", "Ị", "ı\u{323}", "İ\u{323}"],
  ["z", "Z"],
  ["ż", "Ż", "z\u{307}"],
  ["σ", "ς", "Σ"],
]

fn spell(edit rng: random.Rng, word: [u8]) -> Text {
  word.map(letter => copy letters[letter][rng.below(letters[letter].size)]).join("")
}

test "names match, and are found, exactly when they have the same letters" {
  var rng = random.new(each(0..3))
  with_server(() => {
    staff = Firm()
    var saved = List<(List<u8>, Text)>()
    for _ in 0..60 {
      word = List.filled_by(1 + rng.below(2), _ => u8(rng.below(letters.size)))
      (name, is_new) = (spell(edit rng, word), saved.all(other => other.0 != word))
      for path in ["/companies", "/markets"] {
        reply = staff.compliance.post(path, firm.named(name))
        expect if is_new { reply.status() == 201 } else { conflict(reply) == "name_taken" }
      }

      if is_new { saved.push((word, name)) }
      expect search_for(staff, spell(edit rng, word)).map(found => found.name)
        == saved.filter(other => other.0.contains(word)).map(other => other.1)
    }
  })
}

test "of several spellings that arrive at once, just one is saved" {
  path = each("/companies", "/markets")
  with_server(() => {
    staff = Firm()
    names = ["Işık", "IŞIK", "işik", "Işık"]
    replies = tasks.map_index(names.size, at => staff.compliance.post(path, firm.named(names[at])))
    refused = replies.filter(reply => reply.status() != 201)
    expect refused.size == 3 and refused.all(reply => conflict(reply) == "name_taken")
  })
}

const saved_twice: Sql = """
  insert into company (name, name_key) values
    ('Türk Hava Yolları', 'türk hava yolları'), ('TÜRK HAVA YOLLARI', 'türk hava yollari');
  insert into market (name, name_key) values
    ('Havacılık', 'havacılık'), ('İpek', 'i\u{307}pek'), ('ipek', 'ipek'), ('ıpek', 'ıpek')
  """

test "names from an older build stay as typed, even those that now match, and are found" {
  firm.with_rows_from_before("create function fold_i", saved_twice, () => {
    staff = Firm()
    expect search_for(staff, "yolları")
      == [Named { id: 1, name: "Türk Hava Yolları" }, Named { id: 2, name: "TÜRK HAVA YOLLARI" }]
    for name in ["Türk Hava Yolları", "TÜRK HAVA YOLLARI", "TÜRK HAVA YOLLARİ"] {
      expect conflict(staff.compliance.post("/companies", firm.named(name))) == "name_taken"
    }

    for name in ["HAVACILIK", "IPEK"] {
      expect conflict(staff.compliance.post("/markets", firm.named(name))) == "name_taken"
    }

    markets = json.decode<List<Named>>(staff.partner.get("/markets").json_at("items"))
    expect markets.map(market => market.name) == ["Havacılık", "İpek", "ipek", "ıpek"]
  })
}
