import placeholders {
  Converted, DeclaredConverted, DeclaredRefusal, Key, Reason, Refusal, Style, convert,
  convert_declared,
}
import ./helpers { declare, faults_of, labeled, names_of, sentence, texts_of }

fn in_snake_case(message: Str, take names: List<(Key, Text)> = []) -> Text {
  convert(message, [], :named, :named, Map.of_pairs(names), snake_case: true).message
}

fn keys_and_names(converted: Converted) -> List<(Key, Text)> {
  converted.arguments.map(argument => (argument.source, argument.name))
}

test "snake case respells names in every text and in the list, but only if it's asked for" {
  message = `{userName} sent {file-count:d} files`
  translation = `{file-count} Dateien von {userName}`
  german = labeled([("de", translation)])
  converted = convert(message, german, :named, :named, snake_case: true)
  expect texts_of(converted)
    == [`{user_name} sent {file_count:d} files`, `{file_count} Dateien von {user_name}`]
  expect keys_and_names(converted)
    == [(:name("userName"), "user_name"), (:name("file-count"), "file_count")]
  expect texts_of(convert(message, german, :named, :named)) == [message, translation]
}

test "in snake case, a capital gets an underscore only after a small letter or a digit of ASCII" {
  expect in_snake_case(
    `{userID} {HTMLBody} {line2Text} {Top-Score} {_Total} {größeMax} {Ärger} {caféName}`
  ) == `{user_id} {htmlbody} {line2_text} {top_score} {_total} {größe_max} {Ärger} {caféname}`
  expect in_snake_case(`{aÄ} {n٣X} {a--B-} {aAzZ0A9Z}`) == `{aÄ} {n٣x} {a__b_} {a_az_z0_a9_z}`
  expect in_snake_case("\{cafe\u{301}Name}") == "\{cafe\u{301}name}"
}

test "in snake case, literal text and formats aren't respelled" {
  expect in_snake_case(`Re-Send {{userName}} {errorCode:-<8X} 5%`)
    == `Re-Send {{userName}} {error_code:-<8X} 5%`
}

test "in snake case, preferred and default names aren't respelled" {
  expect in_snake_case(`{userName} has {itemCount}`, [(:name("userName"), "FullName")])
    == `{FullName} has {item_count}`

  names: Map<Key, Text> = Map.of_pairs([(:index(1), "fileCount")])
  expect convert("%s has %d", [], :sequential, :named, names, snake_case: true).message
    == `{arg0} has {fileCount:d}`
}

test "in snake case, the list has the new spelling whatever the target is" {
  converted = convert(`{userName}`, [], :named, each(Style.all), snake_case: true)
  expect keys_and_names(converted) == [(:name("userName"), "user_name")]
}

test "in snake case, a preferred name isn't found under the new spelling" {
  expect in_snake_case(`{userName}`, [(:name("user_name"), "user")]) fails Refusal {
    reason: :unknown_argument(:name("user_name")),
    ..,
  }
}

test "in snake case, a refusal has the source's key and offset" {
  translations = labeled([("de", `{aBcD} {fileCount:s}`)])
  expect convert(`{fileCount:d}`, translations, :named, :named, snake_case: true) fails Refusal {
    reason: :type_conflict(:name("fileCount"), :integer, :text),
    locale: "de",
    offset: 7,
  }

  expect convert(`{aBcD} {eF:^9}`, [], :named, :sequential, snake_case: true) fails Refusal {
    reason: :no_equivalent(:padding),
    locale: none,
    offset: 7,
  }
}

test "two arguments that would get one spelling in snake case are refused, and never merged" {
  other = each(`{user_name}`, `{user-name}`, `{UserName}`)
  reason = Reason.duplicate_name("user_name")
  (message, translations, expected) = each(
    (`{userName}` + other, labeled([("de", "")]), Refusal { reason, offset: 10 }),
    ("\{userName}", labeled([("de", other)]), Refusal { reason, locale: "de", offset: 0 }),
  )

  to = each(Style.all)
  expect convert(message, translations, :named, to, snake_case: true) fails Refusal(refusal)
    and refusal == expected
}

test "a preferred name can settle a clash in snake case, or cause one" {
  expect in_snake_case(`{userName} {user_name}`, [(:name("userName"), "userName")])
    == `{userName} {user_name}`
  expect in_snake_case(`{userName} {b}`, [(:name("b"), "userName")]) == `{user_name} {userName}`
  expect in_snake_case(`{userName} {b}`, [(:name("b"), "user_name")]) fails Refusal {
    reason: :duplicate_name("user_name"),
    ..,
  }
}

test "a clash of two arguments' own names is told where the later one first appears" {
  translations = labeled([("de", `Hallo {userName}`), ("fr", `Salut {UserName}, {UserName}`)])
  expect sentence(() => convert(`Hi {userName}`, translations, :named, :named, snake_case: true))
    == `translation fr, at byte 6: two arguments would be named "user_name"`
  expect in_snake_case(`{userName} {user_name}`) fails Refusal {
    reason: :duplicate_name("user_name"),
    locale: none,
    offset: 11,
  }
}

test "a clash with a preferred name is refused with no locale or offset" {
  expect in_snake_case(`{a} {b}`, [(:name("a"), "b")]) fails Refusal {
    reason: :duplicate_name("b"),
    locale: none,
    offset: none,
  }
}

test "of several clashes of names, the first in the list is told, whether or not it has a place" {
  names: List<(Key, Text)> = [(:name("x"), "y")]
  expect sentence(() => in_snake_case(`{x} {y} {aB} {a_b}`, names))
    == `two arguments would be named "y"`
  expect sentence(() => in_snake_case(`{aB} {a_b} {x} {y}`, names))
    == `the message, at byte 5: two arguments would be named "a_b"`
}

test "in snake case, every declared argument is respelled, used or not, and keeps its key" {
  declaration = declare([
    (:name("folderName"), :text),
    (:name("fileCount"), :integer64),
    (:name("spareValue"), :float),
  ])
  message = `{fileCount} files in {folderName}`
  converted = convert_declared(message, [], :named, :numbered_printf, declaration, snake_case: true)
  expect converted.message == "%2$lld files in %1$s"
  expect converted.arguments.map(each => each.source) == declaration.map(each => each.source)
  expect names_of(converted) == ["folder_name", "file_count", "spare_value"]
  expect names_of(convert_declared(message, [], :named, :numbered_printf, declaration))
    == ["folderName", "fileCount", "spareValue"]
}

fn greeting_in_snake_case(translations: [(Str, Str)]) -> DeclaredConverted {
  declaration = declare([(:name("userName"), :text)])
  message = `Hello {userName}`
  convert_declared(message, labeled(translations), :named, :named, declaration, snake_case: true)
}

test "in snake case, a translation is left out with the source's key and offset" {
  converted =
    greeting_in_snake_case([("de", `{userName}, hallo {nickName}`), ("it", `Ciao {userName}`)])
  expect converted.message == `Hello {user_name}`
  expect converted.translations == labeled([("it", `Ciao {user_name}`)])
  expect faults_of(converted) == [(0, "de", 18, :undeclared(:name("nickName")))]
}

test "in snake case, a slot still has to spell its key as it's declared" {
  converted = greeting_in_snake_case([("de", `Hallo {user_name}`)])
  expect faults_of(converted) == [(0, "de", 6, :undeclared(:name("user_name")))]
}

test "declared keys with one spelling in snake case are refused, until one has a preferred name" {
  declaration = declare([(:name("userId"), :text), (:name("userID"), :text)])
  to = each(Style.all)
  expect convert_declared("", [], :named, to, declaration, snake_case: true) fails DeclaredRefusal {
    reason: :general(:duplicate_name("user_id")),
    locale: none,
    offset: none,
  }

  names: Map<Key, Text> = Map.of_pairs([(:name("userID"), "oldID")])
  converted = convert_declared("", [], :named, to, declaration, names, snake_case: true)
  expect names_of(converted) == ["user_id", "oldID"]
}
