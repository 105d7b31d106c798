.portrait {
  flex: none;
  width: var(--portrait-size, 2.1rem);
  height: var(--portrait-size, 2.1rem);
  border-radius: 50%;
  background: #dfe8d8;
}

.coat { fill: var(--coat, #b4bfae) }
.mane { fill: var(--mane, #b4bfae) }
.white { fill: #fffdf7 }
.eye { fill: var(--eye, #1b1512) }

[data-coat="bay"] { --coat: #86492a; --mane: #231a16 }
[data-coat="black"] { --coat: #38332f; --mane: #141211; --eye: #b5aca3 }
[data-coat="chestnut"] { --coat: #b9622d; --mane: #843c18 }
[data-coat="dun"] { --coat: #bf9d68; --mane: #392c21 }
[data-coat="grey"] { --coat: #b3b5b8; --mane: #73767c }
[data-coat="palomino"] { --coat: #d6a044; --mane: #fff6dc }
[data-coat="piebald"] { --coat: #2e2a28; --mane: #5b5551; --eye: #b5aca3 }
[data-coat="roan"] { --coat: #828aa0; --mane: #30333f }
