// Indexes that the program once wrote, for compatibility.tests. Never change their bytes, since
// they stand for the indexes that webmasters already have.

// Each file's path, and its bytes in base64.
pub type Files = List<(Text, Text)>

// The program wrote these before it had a loose search. It built a.txt and b.txt, added c.txt in
// an update, and then withdrew b.txt.
pub const before_loose: Files = [
  (
    "ix/000001.segment",
    "gmwt2PNATOC4meC5jeC5ieC4soJsLdjzQEnguJnguYnguLMCgZAaoQJuVsCQg4erAsf8+humI0azGCMBAgCBkBqh"
      + "Am5WwJCDh6sCx/z6G1FTfVIYPQEAAYGQGqECblbAkIOHqwLH/PobUtAWoBhXAQGBW2WjA04I9SZF5IOHqwLH/Pob"
      + "ATEsRRgkGBlJ4LiZ4LmJ4LizAYOHqwLH/Pobzy7E0Bg+GBlM4LiZ4LmN4LmJ4LiyAYOHqwLH/PobgWyOhxhYGBlD"
      + "4LiyAYMvPsy1Vt6iA98w9GEre0VhLnR4dACDh6sCx/z6G4nog9oAE0ViLnR4dAKDh6sCx/z6G/d+C4cTEGChAtY4"
      + "EfBJ4LiZ4LmJ4Lizg4erAsf8+huw4ghkGHEYWQ==",
  ),
  (
    "ix/000002.segment",
    "gmwt2PNAT+C4meC5ieC4s+C4oeC4sgCBkBqhAm5WwJCDh6sCx/z6G1FTfVIWAQABgZAaoQJuVsCQg4erAsf8+htS"
      + "0BagGC8BAQKBkBqhAm5WwJCDh6sCx/z6G6YjRrMYSQECgVtlowNOCPUmReSDh6sCx/z6G7YdHccXGBhM4LiZ4LmJ"
      + "4Liz4LihAYOHqwLH/PobA1Rc6RgwGBlG4Lih4LiyAYOHqwLH/PobBCYzFBhKGBlD4LiyAYMvPsy1Vt6hA98w9GEr"
      + "e0VjLnR4dACDh6sCx/z6G24EyxQAFmChAtY4EfBM4LiZ4LmJ4Liz4Lihg4erAsf8+htoVi5CGGMYVQ==",
  ),
  ("ix/000003.segment", "gy8+zLVW3mBhRWIudHh0YA=="),
  (
    "ix/manifest",
    "dGhhaXNlYXJjaCBpbmRleCAxCjyvkTqClmF3fmFFYi50eHSjArgudmuDh6sCx/z6G4L2j40YyhhaAYOHqwLH/Pob"
      + "jm3keBi4GEgCg4erAsf8+htT4ZN5ABAD",
  ),
]

// The program built this of a.html and b.txt before it heeded a noindex tag, which a.html had.
pub const before_noindex: Files = [
  (
    "ix/000001.segment",
    "gmwt2PNAQ+C4gYJsLdjzQEPguIEAAIGQGqECblbAkIOHqwLH/Pob0ndh8RQCAIFbZaEDTgj1JkXkg4erAsf8+hsL"
      + "PViLFhgYQ+C4gQIAAIGQGqECblbAkIOHqwLH/Pob0ndh8RhNAgCBW2WhA04I9SZF5IOHqwLH/Pob2RiY6hhPGBlD"
      + "4LiBAoJ8tFbeQgABoQLWOBHwQ+C4gYOHqwLH/PobYIljAxhoGCCELz6xUsy1Vt6iA98w9GEre0ZhLmh0bWwAg4er"
      + "Asf8+hsChsFLAApFYi50eHQBg4erAsf8+hsChsFLCgqDh6sCx/z6G33YD2sYiBgiYKEC1jgR8EPguIGDh6sCx/z6"
      + "Gw5jmS8YLhgf",
  ),
  ("ix/manifest", "dGhhaXNlYXJjaCBpbmRleCAxCtpPxIyClmF3fmChArgudmuDh6sCx/z6Gy+YWukYqhhnAQ=="),
]

// The program built this of a.html to g.html while it still misread a <noscript>, a robots tag's
// punctuation and a charset in the body. It misread every one of them.
pub const before_reading_fixes: Files = [
  (
    "ix/000001.segment",
    "gmwt2PNAQIJsLdjzQEPguIGCbC3Y80BD4LiBgmwt2PNAQsKhAoGQGqECblbAkIOHqwLH/PobpiNGsxgkAQIAAIGQ"
      + "GqECblbAkIOHqwLH/Pob0ndh8Rg+AgCBW2WiA04I9SZF5IOHqwLH/PobaFXcMRglGBlCwqEBg4erAsf8+hvt3jVW"
      + "GEAYGUPguIECAoGQGqECblbAkIOHqwLH/PobpiNGsxiNAQIAAIGQGqECblbAkIOHqwLH/Pob0ndh8RinAgCBW2Wi"
      + "A04I9SZF5IOHqwLH/PobhHWvxhiOGBlCwqEBg4erAsf8+hufeKAwGKkYGUPguIECgny0Vt5EAAABAqEC1jgR8ELC"
      + "oYOHqwLH/PobmSBN0BjCGDSELz6xUsy1Vt6kA98w9GEre0ZhLmh0bWwAg4erAsf8+hsRHg6uAAdGYi5odG1sAIOH"
      + "qwLH/PobAobBSwcKRmMuaHRtbAGDh6sCx/z6GwKGwUsRCkZlLmh0bWwCg4erAsf8+hvZoP5dGBsJg4erAsf8+hsb"
      + "hyo2GPYYI2ChAtY4EfBCwqGDh6sCx/z6G2uL4L4YWRg0",
  ),
  (
    "ix/manifest",
    "dGhhaXNlYXJjaCBpbmRleCAxCqDDSjqDETCWYXd+YkZkLmh0bWxGZi5odG1sYKECuC52a4OHqwLH/PobO+OE+RkZ"
      + "ARiUAQ==",
  ),
]

// The program wrote these in the format that it still has. It built a.html, b.txt and the tagged
// c.html, and then withdrew b.txt.
pub const current_format: Files = [
  (
    "ix/000001.segment",
    "gmwt2PNM4LiZ4LmN4LmJ4LiyTuC4meC5jeC5ieC4siBBgmwt2PNAQ+C4gQKBkBqhAm5WwJCDh6sCx/z6G6YjRrMY"
      + "KwECA4GQGqECblbAkIOHqwLH/PobpaAtQRhFAQMEgZAaoQJuVsCQg4erAsf8+htOxOeVGF8BBACBkBqhAm5WwJCD"
      + "h6sCx/z6G1FTfVIYeQEAAYGQGqECblbAkIOHqwLH/PobUtAWoBiTAQGBW2WlA04I9SZF5IOHqwLH/PobxA99fRgs"
      + "GBlCIEEBg4erAsf8+huQ6em0GEYYGUFBAYOHqwLH/PobI1LfoBhgGBlD4LiBAYOHqwLH/PobDAp/iRh6GBlM4LiZ"
      + "4LmN4LmJ4LiyAYOHqwLH/PobAT8SVRiUGBlE4LiyIAEBgZAaoQJuVsCQg4erAsf8+htS0BagGSgBAQECgZAaoQJu"
      + "VsCQg4erAsf8+humI0azGUMBAQIAgZAaoQJuVsCQg4erAsf8+htRU31SGV4BAQCBW2WjA04I9SZF5IOHqwLH/Pob"
      + "lKi+khkpARgaQWEBg4erAsf8+hvNAB0xGUQBGBpD4LiBAYOHqwLH/PobEbgh+hlfARgaSuC4meC4s+C5iWEBgny0"
      + "Vt5CAAKhAtY4EfBBYYOHqwLH/PobF2G3BRl5ARhShC8+sVLMtVbeogPfMPRhK3tGYS5odG1sAIOHqwLH/Pob1U7v"
      + "cQAYIUViLnR4dASDh6sCx/z6GwKGwUsYIQqDh6sCx/z6GwxssAgZywEYIWChAtY4EfBCIEGDh6sCx/z6G9PpWfkY"
      + "rRh7",
  ),
  ("ix/000002.segment", "gny0Vt5AYIQvPrFSzLVW3mCDh6sCx/z6G107YtAAB2FFYi50eHRg"),
  (
    "ix/manifest",
    "dGhhaXNlYXJjaCBpbmRleCAxCrEJQB6DETCWYXd+YUZjLmh0bWxhRWIudHh0ogK4LnZrg4erAsf8+hsrb/RfGewB"
      + "GGkBg4erAsf8+htLUt6FBxggAg==",
  ),
]
