fingerprint(:monday, 1, 1111) => "a1711dd7704f"
fingerprint(:monday, 1112, 1111) => "0cd39162f7a6"
fingerprint(:monday, 2223, 1111) => "090be17582ce"
fingerprint(:monday, 3334, 1111) => "77150859697e"
fingerprint(:monday, 4445, 1111) => "bed453336cf7"
fingerprint(:monday, 5556, 1111) => "aaacf4b97fc0"
fingerprint(:monday, 6667, 1111) => "922f5ebebfb1"
fingerprint(:monday, 7778, 1111) => "f24aab9a562c"
fingerprint(:monday, 8889, 1111) => "9ea43c842c5a"
fingerprint(:tuesday, 1, 1111) => "0c71b3f43de1"
fingerprint(:tuesday, 1112, 1111) => "d21de753623f"
fingerprint(:tuesday, 2223, 1111) => "38d091baf520"
fingerprint(:tuesday, 3334, 1111) => "c164137838a4"
fingerprint(:tuesday, 4445, 1111) => "8bfa5dc1449d"
fingerprint(:tuesday, 5556, 1111) => "f35e2db3a53a"
fingerprint(:tuesday, 6667, 1111) => "a12486f5783e"
fingerprint(:tuesday, 7778, 1111) => "cd96e3a012d5"
fingerprint(:tuesday, 8889, 1111) => "1b3357900bc8"
fingerprint(:wednesday, 1, 1111) => "2ff0f77db5fe"
fingerprint(:wednesday, 1112, 1111) => "9badb71123cb"
fingerprint(:wednesday, 2223, 1111) => "acaef83eb218"
fingerprint(:wednesday, 3334, 1111) => "d463780a3126"
fingerprint(:wednesday, 4445, 1111) => "581c717c61b2"
fingerprint(:wednesday, 5556, 1111) => "bae2ceb69baf"
fingerprint(:wednesday, 6667, 1111) => "536639e2bf64"
fingerprint(:wednesday, 7778, 1111) => "bccd3496a99a"
fingerprint(:wednesday, 8889, 1111) => "24571e86dec2"
fingerprint(:thursday, 1, 1111) => "37bbddced35c"
fingerprint(:thursday, 1112, 1111) => "c5a0dda87279"
fingerprint(:thursday, 2223, 1111) => "44a4a6f77474"
fingerprint(:thursday, 3334, 1111) => "d052f90099f1"
fingerprint(:thursday, 4445, 1111) => "7453a063b930"
fingerprint(:thursday, 5556, 1111) => "ec38091fb605"
fingerprint(:thursday, 6667, 1111) => "ee977430ac04"
fingerprint(:thursday, 7778, 1111) => "2b416ff6d01d"
fingerprint(:thursday, 8889, 1111) => "e3765e3db8c8"
fingerprint(:friday, 1, 1111) => "56211ab25561"
fingerprint(:friday, 1112, 1111) => "afe217a9a42c"
fingerprint(:friday, 2223, 1111) => "f27febd080d1"
fingerprint(:friday, 3334, 1111) => "621916608a2d"
fingerprint(:friday, 4445, 1111) => "e8b9899f0832"
fingerprint(:friday, 5556, 1111) => "8fb50e0382ff"
fingerprint(:friday, 6667, 1111) => "a9cbaf513979"
fingerprint(:friday, 7778, 1111) => "6da750e6160d"
fingerprint(:friday, 8889, 1111) => "a7b1879a3de3"
fingerprint(:saturday, 1, 1111) => "cf8f7a004917"
fingerprint(:saturday, 1112, 1111) => "2dc48cf08011"
fingerprint(:saturday, 2223, 1111) => "ccbe82cc0e37"
fingerprint(:saturday, 3334, 1111) => "e1763fa56731"
fingerprint(:saturday, 4445, 1111) => "c7d4cff8cbe4"
fingerprint(:saturday, 5556, 1111) => "47fad04fb3a5"
fingerprint(:saturday, 6667, 1111) => "fdac93c5b3f8"
fingerprint(:saturday, 7778, 1111) => "c3b0f3b500eb"
fingerprint(:saturday, 8889, 1111) => "d2e72ccd024a"
fingerprint(:sunday, 1, 1111) => "96e80d19499a"
fingerprint(:sunday, 1112, 1111) => "9e0f0fcf5171"
fingerprint(:sunday, 2223, 1111) => "bbd43ff70fc3"
fingerprint(:sunday, 3334, 1111) => "daf611cbf99f"
fingerprint(:sunday, 4445, 1111) => "4dddb6edd5e6"
fingerprint(:sunday, 5556, 1111) => "a8f6628d4d1a"
fingerprint(:sunday, 6667, 1111) => "180059415433"
fingerprint(:sunday, 7778, 1111) => "a1517bdbbe15"
fingerprint(:sunday, 8889, 1111) => "85901b2d31f5"
fingerprint(:dusk, 1, 1111) => "423a3c304751"
fingerprint(:dusk, 1112, 1111) => "cbaad9eddb46"
fingerprint(:dusk, 2223, 1111) => "e3862e03d6a9"
fingerprint(:dusk, 3334, 1111) => "e8ea543b1acb"
fingerprint(:dusk, 4445, 1111) => "7e62e2638add"
fingerprint(:dusk, 5556, 1111) => "98d53fd3ab8e"
fingerprint(:dusk, 6667, 1111) => "83c963271ac2"
fingerprint(:dusk, 7778, 1111) => "21330bb211fd"
fingerprint(:dusk, 8889, 1111) => "6f3d84ede4c8"
fingerprint(:midnight, 1, 1111) => "acd5e5960e4c"
fingerprint(:midnight, 1112, 1111) => "64311d27344d"
fingerprint(:midnight, 2223, 1111) => "2f1fe510353e"
fingerprint(:midnight, 3334, 1111) => "3949c3f3f801"
fingerprint(:midnight, 4445, 1111) => "2cea3776a69b"
fingerprint(:midnight, 5556, 1111) => "8f75020e4bd8"
fingerprint(:midnight, 6667, 1111) => "1efe8922a168"
fingerprint(:midnight, 7778, 1111) => "d3fd4952305c"
fingerprint(:midnight, 8889, 1111) => "e3d961b0e0a3"
fingerprint(:dawn, 1, 1111) => "9a7f8bca296f"
fingerprint(:dawn, 1112, 1111) => "bc7731ae0e76"
fingerprint(:dawn, 2223, 1111) => "15151464d9bb"
fingerprint(:dawn, 3334, 1111) => "74eb1604ef2a"
fingerprint(:dawn, 4445, 1111) => "ecfac76449c1"
fingerprint(:dawn, 5556, 1111) => "e0a14925c700"
fingerprint(:dawn, 6667, 1111) => "e98c36606548"
fingerprint(:dawn, 7778, 1111) => "94ce52afca75"
fingerprint(:dawn, 8889, 1111) => "900251a0d286"
