fingerprint(:monday, 1, 1111) => "a1711dd7704f"
fingerprint(:monday, 1112, 1111) => "0cd39162f7a6"
fingerprint(:monday, 2223, 1111) => "090be17582ce"
fingerprint(:monday, 3334, 1111) => "77150859697e"
fingerprint(:monday, 4445, 1111) => "bed453336cf7"
fingerprint(:monday, 5556, 1111) => "aaacf4b97fc0"
fingerprint(:monday, 6667, 1111) => "922f5ebebfb1"
fingerprint(:monday, 7778, 1111) => "f24aab9a562c"
fingerprint(:monday, 8889, 1111) => "9ea43c842c5a"
fingerprint(:tuesday, 1, 1111) => "cd3f42ba0a24"
fingerprint(:tuesday, 1112, 1111) => "4348c6fb359e"
fingerprint(:tuesday, 2223, 1111) => "d267ea996f12"
fingerprint(:tuesday, 3334, 1111) => "45c4531c7730"
fingerprint(:tuesday, 4445, 1111) => "e2b4773e9437"
fingerprint(:tuesday, 5556, 1111) => "280543d5c685"
fingerprint(:tuesday, 6667, 1111) => "7e1c5589cdc1"
fingerprint(:tuesday, 7778, 1111) => "d2899dd2efee"
fingerprint(:tuesday, 8889, 1111) => "55ac2dd127c4"
fingerprint(:wednesday, 1, 1111) => "6a82b87f3d3b"
fingerprint(:wednesday, 1112, 1111) => "790242c01708"
fingerprint(:wednesday, 2223, 1111) => "ce88ec79c0eb"
fingerprint(:wednesday, 3334, 1111) => "eab6ad09629f"
fingerprint(:wednesday, 4445, 1111) => "242984a7f8f3"
fingerprint(:wednesday, 5556, 1111) => "550454623eee"
fingerprint(:wednesday, 6667, 1111) => "cda87aefc4c4"
fingerprint(:wednesday, 7778, 1111) => "fcd98e64a9b6"
fingerprint(:wednesday, 8889, 1111) => "9b88009ab535"
fingerprint(:thursday, 1, 1111) => "1ce8bd80b90e"
fingerprint(:thursday, 1112, 1111) => "2d070a2a164f"
fingerprint(:thursday, 2223, 1111) => "5a5c4c34b9f4"
fingerprint(:thursday, 3334, 1111) => "cd3e5274418b"
fingerprint(:thursday, 4445, 1111) => "1027f78b525a"
fingerprint(:thursday, 5556, 1111) => "5102bdcf06f4"
fingerprint(:thursday, 6667, 1111) => "d8e3678ddaa5"
fingerprint(:thursday, 7778, 1111) => "67a2a5e55664"
fingerprint(:thursday, 8889, 1111) => "248dadf8a499"
fingerprint(:friday, 1, 1111) => "c1e0d5aa586d"
fingerprint(:friday, 1112, 1111) => "76e6725ad773"
fingerprint(:friday, 2223, 1111) => "831253642ecb"
fingerprint(:friday, 3334, 1111) => "aed45c8f1122"
fingerprint(:friday, 4445, 1111) => "d0526fed9e72"
fingerprint(:friday, 5556, 1111) => "a27335d6b065"
fingerprint(:friday, 6667, 1111) => "e9576bb532c1"
fingerprint(:friday, 7778, 1111) => "c52276ee7495"
fingerprint(:friday, 8889, 1111) => "4e2216803873"
fingerprint(:saturday, 1, 1111) => "634e27749dbc"
fingerprint(:saturday, 1112, 1111) => "4578401371b1"
fingerprint(:saturday, 2223, 1111) => "f464cce6a646"
fingerprint(:saturday, 3334, 1111) => "6f93dc2fc27e"
fingerprint(:saturday, 4445, 1111) => "fd24982854ec"
fingerprint(:saturday, 5556, 1111) => "2cc8dafa05ee"
fingerprint(:saturday, 6667, 1111) => "938290ddbdf4"
fingerprint(:saturday, 7778, 1111) => "13ad19c7aa17"
fingerprint(:saturday, 8889, 1111) => "da5936df47db"
fingerprint(:sunday, 1, 1111) => "51b57c5adf2d"
fingerprint(:sunday, 1112, 1111) => "2b1cbcd97767"
fingerprint(:sunday, 2223, 1111) => "5a59d86df5e3"
fingerprint(:sunday, 3334, 1111) => "185d0e1cbc35"
fingerprint(:sunday, 4445, 1111) => "2d530f7eee24"
fingerprint(:sunday, 5556, 1111) => "04fa60fdc831"
fingerprint(:sunday, 6667, 1111) => "64466e3abfff"
fingerprint(:sunday, 7778, 1111) => "4fdb2fac8780"
fingerprint(:sunday, 8889, 1111) => "5700430e0e9f"
