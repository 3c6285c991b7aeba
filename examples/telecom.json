{
  "date": "2027-01-07",
  "purchases": [
    {
      "id": 1,
      "reference": "PO-2021-114",
      "product": "SQL Server",
      "editions": "Standard, Enterprise",
      "releases": "..2019",
      "subsidiaries": "*",
      "count": 40
    },
    {
      "id": 2,
      "reference": "PO-2022-031",
      "product": "SQL Server",
      "editions": "Standard",
      "releases": "2016..2022",
      "subsidiaries": "본사, 한빛모바일",
      "count": 60
    },
    {
      "id": 3,
      "reference": "PO-2023-208",
      "product": "SQL Server",
      "editions": "Enterprise",
      "releases": "..2022",
      "subsidiaries": "한빛미디어",
      "expires": "2026-12-31",
      "count": 20
    },
    {
      "id": 4,
      "reference": "PO-2020-077",
      "product": "Windows Server",
      "editions": "Standard, Datacenter",
      "releases": "..2022",
      "subsidiaries": "*",
      "count": 120
    },
    {
      "id": 5,
      "reference": "PO-2024-015",
      "product": "Windows Server",
      "editions": "Standard",
      "releases": "..2025",
      "subsidiaries": "본사",
      "expires": "2027-06-30",
      "count": 200
    },
    {
      "id": 6,
      "reference": "PO-2025-142",
      "product": "한컴오피스",
      "editions": "*",
      "releases": "..2024",
      "subsidiaries": "본사, 한빛모바일",
      "starts": "2025-03-01",
      "expires": "2028-02-29",
      "count": 1500
    },
    {
      "id": 7,
      "reference": "PO-2026-009",
      "product": "한컴오피스",
      "editions": "*",
      "releases": "2022",
      "subsidiaries": "한빛미디어",
      "count": 300
    },
    {
      "id": 8,
      "reference": "PO-2026-230",
      "product": "Oracle Database",
      "editions": "Enterprise",
      "releases": "12c..19c",
      "subsidiaries": "본사",
      "starts": "2027-02-01",
      "expires": "2030-01-31",
      "count": 8
    }
  ],
  "installations": [
    {
      "id": 1,
      "product": "SQL Server",
      "edition": "Standard",
      "release": "2019",
      "subsidiary": "본사",
      "count": 45
    },
    {
      "id": 2,
      "product": "SQL Server",
      "edition": "Standard",
      "release": "2016",
      "subsidiary": "한빛모바일",
      "count": 25
    },
    {
      "id": 3,
      "product": "SQL Server",
      "edition": "Enterprise",
      "release": "2019",
      "subsidiary": "본사",
      "count": 24
    },
    {
      "id": 4,
      "product": "SQL Server",
      "edition": "Enterprise",
      "release": "2017",
      "subsidiary": "한빛미디어",
      "count": 18
    },
    {
      "id": 5,
      "product": "Windows Server",
      "edition": "Standard",
      "release": "2022",
      "subsidiary": "본사",
      "count": 180
    },
    {
      "id": 6,
      "product": "Windows Server",
      "edition": "Datacenter",
      "release": "2019",
      "subsidiary": "한빛모바일",
      "count": 70
    },
    {
      "id": 7,
      "product": "Windows Server",
      "edition": "Standard",
      "release": "2012 R2",
      "subsidiary": "한빛미디어",
      "count": 45
    },
    {
      "id": 8,
      "product": "한컴오피스",
      "edition": "",
      "release": "2022",
      "subsidiary": "본사",
      "count": 1100
    },
    {
      "id": 9,
      "product": "한컴오피스",
      "edition": "",
      "release": "2020",
      "subsidiary": "한빛모바일",
      "count": 350
    },
    {
      "id": 10,
      "product": "한컴오피스",
      "edition": "",
      "release": "2022",
      "subsidiary": "한빛미디어",
      "count": 280
    },
    {
      "id": 11,
      "product": "Oracle Database",
      "edition": "Enterprise",
      "release": "19c",
      "subsidiary": "본사",
      "count": 6
    }
  ],
  "pins": []
}
