fingerprint(:monday, 1, 1111) => "a1711dd7704f"
fingerprint(:monday, 1112, 1111) => "0cd39162f7a6"
fingerprint(:monday, 2223, 1111) => "090be17582ce"
fingerprint(:monday, 3334, 1111) => "77150859697e"
fingerprint(:monday, 4445, 1111) => "bed453336cf7"
fingerprint(:monday, 5556, 1111) => "aaacf4b97fc0"
fingerprint(:monday, 6667, 1111) => "922f5ebebfb1"
fingerprint(:monday, 7778, 1111) => "f24aab9a562c"
fingerprint(:monday, 8889, 1111) => "9ea43c842c5a"
fingerprint(:tuesday, 1, 1111) => "cd3f42ba0a24"
fingerprint(:tuesday, 1112, 1111) => "4348c6fb359e"
fingerprint(:tuesday, 2223, 1111) => "d267ea996f12"
fingerprint(:tuesday, 3334, 1111) => "45c4531c7730"
fingerprint(:tuesday, 4445, 1111) => "e2b4773e9437"
fingerprint(:tuesday, 5556, 1111) => "280543d5c685"
fingerprint(:tuesday, 6667, 1111) => "7e1c5589cdc1"
fingerprint(:tuesday, 7778, 1111) => "d2899dd2efee"
fingerprint(:tuesday, 8889, 1111) => "55ac2dd127c4"
fingerprint(:wednesday, 1, 1111) => "6e1fdace16e2"
fingerprint(:wednesday, 1112, 1111) => "b1e97a870db8"
fingerprint(:wednesday, 2223, 1111) => "239b037f1ff8"
fingerprint(:wednesday, 3334, 1111) => "c4f20362db3f"
fingerprint(:wednesday, 4445, 1111) => "242984a7f8f3"
fingerprint(:wednesday, 5556, 1111) => "6fa696b69b5b"
fingerprint(:wednesday, 6667, 1111) => "cda87aefc4c4"
fingerprint(:wednesday, 7778, 1111) => "fcd98e64a9b6"
fingerprint(:wednesday, 8889, 1111) => "9b88009ab535"
fingerprint(:thursday, 1, 1111) => "08d66ff54d78"
fingerprint(:thursday, 1112, 1111) => "f01b81dee767"
fingerprint(:thursday, 2223, 1111) => "53d67688d4fc"
fingerprint(:thursday, 3334, 1111) => "0b479b86c690"
fingerprint(:thursday, 4445, 1111) => "d8648c1d9adf"
fingerprint(:thursday, 5556, 1111) => "db0745abc9c8"
fingerprint(:thursday, 6667, 1111) => "5162dd2ab17e"
fingerprint(:thursday, 7778, 1111) => "f1a2aae615cf"
fingerprint(:thursday, 8889, 1111) => "75b26de649e1"
fingerprint(:friday, 1, 1111) => "7ad1491de3c7"
fingerprint(:friday, 1112, 1111) => "6fe8c5fddc59"
fingerprint(:friday, 2223, 1111) => "3dad2a15484c"
fingerprint(:friday, 3334, 1111) => "25d2c3814b25"
fingerprint(:friday, 4445, 1111) => "cc297f7c506a"
fingerprint(:friday, 5556, 1111) => "fb7bd3a87383"
fingerprint(:friday, 6667, 1111) => "c6caa4a36376"
fingerprint(:friday, 7778, 1111) => "c8f25c1f0382"
fingerprint(:friday, 8889, 1111) => "c5923fea3fbe"
fingerprint(:saturday, 1, 1111) => "c645c4a99b17"
fingerprint(:saturday, 1112, 1111) => "a01839eeecf4"
fingerprint(:saturday, 2223, 1111) => "96c571a503c0"
fingerprint(:saturday, 3334, 1111) => "d416515df9de"
fingerprint(:saturday, 4445, 1111) => "004fb96a5fc2"
fingerprint(:saturday, 5556, 1111) => "de4d97698158"
fingerprint(:saturday, 6667, 1111) => "901ab94e5f4c"
fingerprint(:saturday, 7778, 1111) => "69621a17233c"
fingerprint(:saturday, 8889, 1111) => "de4dd0e2fa75"
fingerprint(:sunday, 1, 1111) => "a64ad09da3f3"
fingerprint(:sunday, 1112, 1111) => "49cd48f106a6"
fingerprint(:sunday, 2223, 1111) => "e145694c073b"
fingerprint(:sunday, 3334, 1111) => "ca7a53c58611"
fingerprint(:sunday, 4445, 1111) => "25100512cb8c"
fingerprint(:sunday, 5556, 1111) => "de2d330f85ee"
fingerprint(:sunday, 6667, 1111) => "64466e3abfff"
fingerprint(:sunday, 7778, 1111) => "4f93437ef2d5"
fingerprint(:sunday, 8889, 1111) => "71766a7fa87a"
