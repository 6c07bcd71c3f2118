{
  "site": {
    "name": "Ann's Café",
    "links": [
      { "label": "Home", "url": "/" },
      { "label": "Find us", "url": "https://maps.example/?q=Ann's Café&zoom=3" }
    ]
  },
  "dishes": [
    { "name": "Fish & Chips", "slug": "fish & chips", "price": 9.50, "note": "Ready in <10 minutes." },
    { "name": "\"Soup\"", "slug": "soup", "price": 4.00 }
  ]
}
