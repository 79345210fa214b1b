import ../results { flaws, kept }

test "files are read with any of the usual separators, with a header or without" {
  texts = [
    "date,low,high\n2020-05-31,-1.5,12\n",
    "Datum;Tmax;Tmin\r\n31.05.2020;12,0;-1,5\r\n;;\r\n",
    "5/31/2020\t-1.5\t12",
    "2020-05-31, 12, -1.5",
    "latitude,longitude,elevation\n46.5,9.8,1700\n\ntime,temperature_2m_min,temperature_2m_max\n2020-05-31,-1.5,12",
    "\"NAME\",\"DATE\",\"TMAX\",\"TMIN\"\n\"STOWE, VT\",\"2020-05-31\",\"12\",\"-1.5\"",
  ]

  for text in texts {
    expect kept(text) == ["2020-05-31 −1.5 °C 12 °C"] and flaws(text).is_empty()
  }
}

test "the mark that a spreadsheet puts before UTF-8 doesn't lose the first line" {
  for header in ["", "date,low,high\n"] {
    expect kept("\u{feff}{header}2020-05-01,3,12") == ["2020-05-01 3 °C 12 °C"]
  }
}
