{
  "name": "Living room",
  "budget": 6500,
  "contents": [
    {
      "type": "item",
      "name": "Paint and labour",
      "price": 850
    },
    {
      "type": "group",
      "name": "Seating",
      "contents": [
        {
          "type": "item",
          "name": "Linen three-seater",
          "price": 1900
        },
        {
          "type": "package",
          "name": "Velvet set",
          "contents": [
            {
              "type": "item",
              "name": "Velvet sofa",
              "price": 2800
            },
            {
              "type": "group",
              "name": "Legs",
              "contents": [
                {
                  "type": "item",
                  "name": "Oak",
                  "price": 0
                },
                {
                  "type": "item",
                  "name": "Brass",
                  "price": 180
                }
              ]
            },
            {
              "type": "item",
              "name": "Footstool",
              "price": 420,
              "extra": true
            }
          ]
        },
        {
          "type": "item",
          "name": "Leather corner sofa",
          "price": 4600
        }
      ]
    },
    {
      "type": "group",
      "name": "Rug",
      "contents": [
        {
          "type": "item",
          "name": "Jute",
          "price": 320
        },
        {
          "type": "item",
          "name": "Wool kilim",
          "price": 940
        },
        {
          "type": "item",
          "name": "Hand-knotted silk",
          "price": 2400
        }
      ]
    },
    {
      "type": "group",
      "name": "Windows",
      "contents": [
        {
          "type": "item",
          "name": "Roller blinds",
          "price": 380
        },
        {
          "type": "package",
          "name": "Curtains",
          "contents": [
            {
              "type": "item",
              "name": "Lined linen",
              "price": 890
            },
            {
              "type": "item",
              "name": "Brass pole",
              "price": 160
            }
          ]
        }
      ]
    },
    {
      "type": "package",
      "name": "Reading corner",
      "extra": true,
      "contents": [
        {
          "type": "item",
          "name": "Armchair",
          "price": 760
        },
        {
          "type": "item",
          "name": "Floor lamp",
          "price": 210
        }
      ]
    },
    {
      "type": "item",
      "name": "Antique mirror",
      "price": 650,
      "extra": true
    }
  ]
}
