{
  "definitions": [
    {"term": "toy", "means": {"flag": "for_play"}},
    {"term": "small", "means": {"number": ["kg", "under", 1]}}
  ],
  "headings": [
    {
      "code": "39", "title": "Plastics",
      "covers": {"when": {"word": ["material", ["plastic"]]}},
      "notes": [{"excludes": {"term": "toy"}, "see": "95", "text": "Toys go in chapter 95"}],
      "subheadings": [
        {"code": "3923", "title": "Packaging", "covers": {"when": {"flag": "packaging"}}},
        {"code": "3924", "title": "Tableware", "covers": {"when": {"flag": "tableware"}}},
        {"code": "3926", "title": "Other", "covers": "other"}
      ]
    },
    {
      "code": "44", "title": "Wood",
      "covers": {"when": {"word": ["material", ["oak", "pine"]]}},
      "notes": [{"excludes": {"term": "toy"}, "see": "95", "text": "Toys go in chapter 95"}],
      "subheadings": [
        {"code": "4420", "title": "Small articles", "covers": {"when": {"term": "small"}}},
        {"code": "4421", "title": "Other", "covers": "other"}
      ]
    },
    {
      "code": "95", "title": "Toys",
      "covers": {"when": {"term": "toy"}},
      "definitions": [{"term": "small", "means": {"number": ["cm", "at_most", 30]}}],
      "notes": [{"excludes": {"flag": "for_pets"}, "see": "39", "text": "Pet toys go in chapter 39"}],
      "subheadings": [
        {"code": "9503", "title": "Small toys", "covers": {"when": {"term": "small"}}},
        {"code": "9509", "title": "Other", "covers": "other"}
      ]
    },
    {"code": "99", "title": "Other goods", "covers": "other"}
  ]
}
