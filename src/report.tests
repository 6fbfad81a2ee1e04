import random
import ./fields
import ./helpers {
  Line, Scrap, grouped, grouped_by, job_log, line_text, scrap_text, set_of, with_single_spaces,
}

test "a template is saved with its count, its wildcards and the lines that made them" {
  report = of(grouped(job_log.lines()))
  expect report.lines_read == 6 and report.templates.size == 2
  expect report.templates[0] == Entry {
    id: 1,
    template: "job <#> has <*>",
    count: 5,
    wildcards: [
      Wildcard { position: 2, replaced: "1", at_line: 2 },
      Wildcard { position: 4, replaced: "passed", at_line: 4 },
    ],
    examples: [
      Example { line: 1, text: "job 1 has passed" },
      Example { line: 2, text: "job 2 has passed" },
      Example { line: 4, text: "job 3 has failed" },
      Example { line: 6, text: "job 5 has passed" },
    ],
  }

  expect report.templates[1].examples == [Example { line: 3, text: "disk is full" }]
}

// Other programs read this file. Decoding it by our own types wouldn't notice a change of names.
test "the saved file's names and layout" {
  expect of(grouped(["job ok", `job "x"`], ["disk"], 50)).to_json() == """
    \{
      "lines_read": 2,
      "threshold": 50,
      "protected": [
        "disk"
      ],
      "templates": [
        \{
          "id": 1,
          "template": "job <*>",
          "count": 2,
          "wildcards": [
            \{
              "position": 2,
              "replaced": "ok",
              "at_line": 2
            }
          ],
          "examples": [
            \{
              "line": 1,
              "text": "job ok"
            },
            \{
              "line": 2,
              "text": "job \\"x\\""
            }
          ]
        }
      ]
    }

    """
}

test "the names and layout that fields add" {
  protected_fields = set_of(["b", "a"])
  rules = Rules { threshold: 0, protected_fields, splitting: :at_signs }
  expect of(grouped_by(["x c=1", "y c=2"], rules)).to_json().words().list().join("")
    == [
      `{"lines_read":2,"threshold":0,"protected":[],"fields":true,"protected_fields":["a","b"],`,
      `"templates":[{"id":1,"template":"<*>c=<#>","count":2,"wildcards":[`,
      `{"position":1,"replaced":"x","at_line":2},{"position":3,"field":"c","replaced":"1","at_line":2}],`,
      `"examples":[{"line":1,"text":"xc=1"},{"line":2,"text":"yc=2"}]}]}`,
    ].join("")
}

test "the saved counts add up, and each example fits its saved template" (lines: List<Line>) {
  texts = lines.map(line_text)
  saved = json.decode<Report>(of(grouped(texts.map(text => text[..]), ["ok"], 30)).to_json())
  expect saved.templates.sum(entry => entry.count) == lines.size
  for entry in saved.templates {
    for example in entry.examples {
      var words = example.text.words().list()
      pattern = entry.template.words().list()
      for wildcard in entry.wildcards {
        expect words[wildcard.position - 1] != "ok"
        words[wildcard.position - 1] = pattern[wildcard.position - 1]
      }

      expect words == pattern and example.text == texts[example.line - 1]
    }
  }
}

test "with fields, a line's words in its saved template's wildcards give that line" (seed: u64) {
  // Each line is the first, with other words and a scrap or none changed.
  var rng = random.new(seed)
  var first = List.filled_by(rng.below(14), _ => Scrap.all[rng.below(Scrap.all.size)])
  lines = List.filled_by(30, _ => scrap_text(first.map(scrap => {
    if rng.below(20) == 0 { return Scrap.all[rng.below(Scrap.all.size)] }
    if scrap is :a | :b { [Scrap.a, :a, :b, :digit][rng.below(4)] } else { scrap }
  })))

  grouping = grouped_by(lines.map(line => line[..]), Rules { threshold: 0, splitting: :at_signs })
  saved = json.decode<Report>(of(grouping).to_json())
  expect saved.templates.sum(entry => entry.count) == lines.size
  for index, line in lines {
    entry = saved.templates[grouping.homes[index]]
    var text = entry.template.replace("<#>", "<*>")
    for wildcard in entry.wildcards {
      text = text.replace_first("<*>", fields.words(line)[wildcard.position - 1])
    }

    expect text == with_single_spaces(line)
  }
}

test "a field that's still protected with fields off is saved, since it shaped the templates" {
  saved = of(grouped_by(["a=1", "a=2"], Rules { protected_fields: set_of(["b", "a"]) }))
  expect saved.fields is none and saved.protected_fields == ["a", "b"]
  expect saved.templates.map(entry => copy entry.template) == ["a=1", "a=2"]
}
