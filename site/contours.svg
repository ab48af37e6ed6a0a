<svg xmlns="http://www.w3.org/2000/svg" viewBox="0 0 800 500" fill="none" stroke="#6b8fa3" stroke-opacity=".16">
  <path d="M184 84Q195 90 194 99Q194 109 181 112Q169 115 159 116Q150 117 141 114Q133 111 124 108Q115 105 114 97Q112 90 113 81Q113 73 119 65Q125 56 137 58Q150 60 157 65Q165 69 169 74Q174 79 184 84"/>
  <path d="M220 79Q242 90 239 109Q237 128 212 135Q188 141 169 143Q150 145 133 139Q117 133 100 126Q82 119 79 104Q76 90 76 73Q75 57 87 40Q99 23 124 27Q150 32 165 41Q180 49 189 58Q199 68 220 79"/>
  <path d="M257 73Q289 90 284 118Q279 147 243 156Q207 166 178 170Q150 174 125 165Q100 156 75 145Q50 134 46 112Q41 90 39 64Q37 39 55 14Q74 -11 112 -2Q149 5 172 18Q194 30 210 43Q225 56 257 73"/>
  <path d="M295 67Q337 90 328 127Q319 165 272 177Q225 190 187 197Q150 205 116 192Q83 179 51 163Q19 147 13 118Q6 90 1 56Q-2 22 22 -11Q48 -45 99 -33Q149 -20 179 -4Q208 11 231 27Q253 44 295 67"/>
  <path d="M333 60Q385 90 372 136Q359 182 301 198Q243 214 196 225Q150 236 107 219Q65 202 28 181Q-9 160 -18 125Q-27 90 -36 46Q-44 3 -11 -38Q22 -80 86 -62Q149 -45 186 -26Q222 -6 252 12Q282 31 333 60"/>
  <path d="M372 53Q433 90 415 144Q397 199 329 219Q262 239 206 254Q150 269 99 247Q48 225 5 199Q-37 173 -50 131Q-62 90 -74 37Q-87 -15 -45 -65Q-3 -114 73 -91Q149 -68 193 -47Q236 -25 274 -4Q312 17 372 53"/>
  <path d="M735 390Q737 400 729 407Q721 414 716 420Q710 427 700 427Q690 427 681 425Q672 423 660 421Q649 418 644 409Q638 400 643 390Q648 381 662 381Q676 381 683 378Q690 375 701 372Q712 369 722 375Q732 380 735 390"/>
  <path d="M779 381Q783 400 769 414Q754 428 743 442Q732 456 711 454Q690 453 672 450Q654 447 630 442Q607 436 597 418Q587 400 597 381Q607 363 635 363Q662 363 676 356Q690 349 713 343Q736 338 755 350Q774 362 779 381"/>
  <path d="M822 372Q829 400 809 421Q788 443 771 464Q753 484 721 481Q690 478 663 474Q637 470 600 463Q563 456 549 428Q534 400 551 373Q568 346 608 345Q649 345 669 333Q690 321 724 314Q759 307 787 325Q814 344 822 372"/>
  <path d="M864 363Q875 400 850 429Q824 459 799 486Q775 513 732 508Q690 502 654 498Q619 493 569 484Q518 476 500 438Q482 400 506 364Q531 329 583 328Q635 327 662 310Q690 293 736 284Q782 276 818 301Q853 327 864 363"/>
  <path d="M906 355Q922 400 891 438Q861 476 829 509Q796 541 743 533Q690 525 646 521Q602 517 537 506Q472 496 451 448Q430 400 462 356Q494 313 558 311Q622 309 656 286Q690 263 748 254Q806 245 848 277Q891 310 906 355"/>
  <path d="M948 347Q969 400 934 446Q900 493 858 531Q817 569 753 558Q690 546 637 543Q584 540 504 529Q424 517 401 458Q379 400 419 348Q459 297 534 294Q608 291 649 262Q690 232 759 223Q829 214 878 254Q927 294 948 347"/>
  <path d="M674 21Q673 30 669 35Q665 41 660 45Q655 50 647 56Q640 62 627 62Q614 63 612 53Q610 43 611 36Q611 30 612 24Q613 18 617 11Q620 3 630 0Q640 -2 649 1Q658 5 667 9Q676 13 674 21"/>
  <path d="M709 13Q706 30 697 40Q689 51 680 61Q671 71 655 83Q640 95 615 95Q590 96 586 76Q582 55 582 42Q582 30 584 18Q586 6 593 -7Q601 -21 620 -27Q640 -33 658 -26Q676 -18 694 -10Q713 -2 709 13"/>
  <path d="M745 5Q738 30 725 45Q711 61 699 77Q687 93 663 111Q640 129 602 129Q565 129 560 98Q555 67 554 48Q553 30 555 11Q558 -6 570 -26Q582 -46 611 -55Q640 -64 667 -54Q695 -43 723 -31Q751 -19 745 5"/>
  <path d="M242 472Q252 480 244 488Q236 496 226 499Q217 503 208 505Q200 508 191 505Q183 502 174 498Q166 494 163 487Q160 480 158 470Q156 460 167 455Q178 450 189 454Q200 458 207 459Q215 459 224 462Q233 465 242 472"/>
  <path d="M285 464Q303 480 287 495Q271 511 253 519Q235 527 217 532Q200 537 183 530Q166 524 150 516Q134 509 127 494Q121 480 116 460Q112 441 134 431Q156 422 178 429Q200 437 215 438Q230 439 249 444Q268 449 285 464"/>
  <path d="M328 457Q353 480 329 503Q305 527 279 539Q254 551 227 559Q200 567 175 556Q150 545 126 534Q102 523 91 501Q79 480 73 450Q67 421 101 407Q135 394 167 406Q199 417 223 417Q246 417 275 425Q303 434 328 457"/>
</svg>
