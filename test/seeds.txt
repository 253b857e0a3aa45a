easy 494 9d3a0feb3f4e6e5b
easy 7 040765b1595f73e3
medium 7 406dc1cf3bc1b3d4
hard 7 1e606b291101fecf
easy 999999 2f54926e537bd6e6
medium 999999 e7af0d14fc427420
hard 999999 d9efd00e0c1a6e1e
easy 18446744073709551615 e136fd835b472a2d
medium 18446744073709551615 0a22e538ed0b354d
hard 18446744073709551615 e462347c0e0ed147
easy 0 cfab04def2019141
medium 0 1c389376afed955d
hard 0 eefcbc41ae16ed27
easy 1 814f882310242a4b
medium 1 0e992d50273a874d
hard 1 998bfce6375cf5d6
easy 2 78f8ca2874dadb6c
medium 2 6cdd7a932ef7a3f1
hard 2 adb641cbeab7e5ac
easy 3 3be969febc1358c0
medium 3 e780f267d6160570
hard 3 42f6144c973645e4
easy 4 1b7a123c13a21f53
medium 4 e09094aba5af2bd1
hard 4 bd482a953d7a6591
easy 5 c997ca8a349b690b
medium 5 7a772e91311a558b
hard 5 dd2c675033aab1d8
easy 6 4084455bda02497c
medium 6 5b5e43239284aae8
hard 6 da460273db28d50e
easy 8 2db21f01ffe8be55
medium 8 c5904efab5d9ade1
hard 8 cbc56c7ca21cab77
easy 9 6f18809ef545b7b6
medium 9 52bd1bcd961a2976
hard 9 7c83403dd4d60c90
easy 10 f45bccc222ca245b
medium 10 19902c202c50708d
hard 10 a2e088a4761ee862
easy 11 883ef41f4f3e8cfb
medium 11 abf8dea900b2eab1
hard 11 4caf3a1d9b74c5d6
easy 12 44a9d835e9c1a581
medium 12 effffc19f7973c2b
hard 12 6170e811272595c7
easy 13 9c5ac9d8a739778d
medium 13 1fcbb7c99768c04a
hard 13 ff24bf7b72273eca
easy 14 3c9a7afffd27d2c8
medium 14 300f396fb59fa2f7
hard 14 da6cce62f86e1bcc
easy 15 208bb7769193d2da
medium 15 e16588a17672dca8
hard 15 8d452086cdf63b8c
easy 16 e226198f182ba33e
medium 16 84038e137f7ad226
hard 16 b42b958c1ad222b9
easy 17 ca6d30908a7b51e6
medium 17 e1629e7b7ce222b1
hard 17 eed7b3a2bbbaded2
easy 18 61e9404733332dce
medium 18 deba05ef8a049908
hard 18 df0ee95b7619bb2e
easy 19 2f68dbcebfc57c99
medium 19 b2afc2949830958c
hard 19 329308660bb6816b
easy 20 7d501a70faed6ac6
medium 20 f5552e22de76e365
hard 20 17f7c505fdaad1ed
easy 21 7afd74a07f828690
medium 21 ccafe92b868141a6
hard 21 fb0587bb00f92b10
easy 22 bb9970f06fde76c7
medium 22 d863dab60a41bd8f
hard 22 21de1beb49e9e6d7
easy 23 de16f65d77676be9
medium 23 8c1cad25dc3f16b3
hard 23 aaec1fe87cf50715
easy 24 fd7cdd3fa1f7a6f9
medium 24 b57357b1e1d6683d
hard 24 b3021ef9121f09d9
easy 25 9f25b7e66c9207bb
medium 25 4563afc2fc63526d
hard 25 198f8b57fe02e547
easy 26 52103aeb6e69378e
medium 26 14de62540ff98a9a
hard 26 758062cca017b922
easy 27 57b3b63547aaeec4
medium 27 be2697ece2dd2e8c
hard 27 21faa356cfeef60e
easy 28 ad0f565788902c51
medium 28 22e345a9bb38cb09
hard 28 829157a0d8531107
easy 29 077569f597f51b77
medium 29 5336766cf28b8188
hard 29 02a6b6b9d493ff71
easy 30 562f8f1febb0e8a5
medium 30 09646d767bb97eee
hard 30 ac4aa758c646583d
easy 31 2409b00e64807aef
medium 31 30e8e9320c4e78dc
hard 31 8df2f8f302e48621
easy 32 67e68b9d651ee179
medium 32 41df79c2e796204c
hard 32 91060990a403478b
easy 33 15bc6931a71ba75e
medium 33 811b225b5c49bb7c
hard 33 541010b9175462ea
easy 34 976ff7a323c17cd9
medium 34 19d3e4c331ee0de5
hard 34 9f3de3c9cf3d5368
easy 35 e6ba5425fc681421
medium 35 7f33b9133b4bfd2a
hard 35 8a0413c15705e636
easy 36 ec6ae8fad2f8ee8a
medium 36 d27bc0cca1bd7573
hard 36 f19deb5b0b12f9e5
easy 37 1e1deff22d0958d2
medium 37 fd8ed3f8ed7580bb
hard 37 c7fa7619f13dfec8
easy 38 793402ca560e20a6
medium 38 c7412c8de0fa0936
hard 38 4e624474698db296
easy 39 2a01b802e4ed5795
medium 39 0fe452f296f58f75
hard 39 9ac09fea3b8cfb0a
easy 40 39a743c5cd445585
medium 40 a6ff4b1841697add
hard 40 6896a403b721305f
easy 41 16445241a682032b
medium 41 64660182ed4ca4f9
hard 41 3e0cb976e90aed54
easy 42 8cf9a874c30eead1
medium 42 ad2d212b5e6ec9d5
hard 42 d3227235539578ef
easy 43 6368151318685e38
medium 43 cde50b3c529d99f0
hard 43 65e03ef07610ed48
easy 44 33bc6a47dccae31d
medium 44 68bf50c160e71d55
hard 44 6c58b34a6aaa462b
easy 45 145d2c39ff630eff
medium 45 5615c94835283095
hard 45 d2e85209b6768180
easy 46 d2c2ec1501ad9142
medium 46 3ebcfc6f31136eb3
hard 46 267b8a47d3608bf9
easy 47 1986e9d4544eb3a2
medium 47 b554af7af54e6a6f
hard 47 ae0e3a2030a5ca1b
