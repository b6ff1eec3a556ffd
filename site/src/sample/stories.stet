// The sample's hard cases. Each shows one thing that a clerk runs into. Everyone is invented.
import ../rules/drafting { Book, died, last_seen }
import ../rules/register { GraveId, Paper, Request }

// A husband's undated death decides whether his son by another marriage has a say.
pub fn whitlocks(edit book: Book, grave: GraveId) {
  josiah = book.person("Josiah Whitlock", "9 Feb 1889", died("17 Nov 1951"))
  edith = book.spouse(josiah, "Edith Whitlock", "1892", died("3 Mar 1968"))
  thomas = book.person("Thomas Whitlock", "1915", died("12 Jun 1944"), edith, josiah)
  ruth = book.person("Ruth Calloway", "1918", died("4 Feb 1999"), edith, josiah)
  arthur = book.person("Arthur Whitlock", "1921", died("30 Aug 1988"), edith, josiah)
  margaret = book.person("Margaret Ames", "22 Apr 1941", :living, father: thomas)
  walter = book.spouse(margaret, "Walter Ames", "1938", died("19 Nov 2019"))
  henry = book.spouse(ruth, "Henry Calloway", "1914", died(""))
  book.person("Dennis Calloway", "1940", :living, father: henry)
  book.person("Susan Okafor", "1947", :living, ruth, henry)
  pike = book.person("Leonard Pike", "1944", :living)
  book.deed(grave, "14 May 1937", [josiah], "Deed book 4, page 112")
  book.transfer(grave, "2 Oct 1974", arthur, [ruth], "Assignment 1974/31")
  book.transfer(grave, "19 Jun 1983", arthur, [pike], "Bill of sale")
  book.bury(grave, josiah, "21 Nov 1951")
  book.bury(grave, edith, "7 Mar 1968")
  book.register.graves[grave].request = Request { person: walter }
}

// A missing date changes the route that the right took, but not where it ends.
pub fn marchettis(edit book: Book, grave: GraveId) {
  aldo = book.person("Aldo Marchetti", "1880", died("8 Jan 1947"))
  rosa = book.spouse(aldo, "Rosa Marchetti", "1886", died("1945 to 1950"))
  carlo = book.person("Carlo Marchetti", "1911", died("2 May 1979"), rosa, aldo)
  lucia = book.person("Lucia Brandt", "1916", died("27 Sep 2003"), rosa, aldo)
  gina = book.person("Gina Marchetti", "1946", :living, father: carlo)
  paul = book.person("Paul Brandt", "1944", died("11 Dec 2018"), mother: lucia)
  book.person("Elena Brandt", "1972", :living, father: paul)
  book.person("Marcus Brandt", "1975", :living, father: paul)
  book.deed(grave, "3 Sep 1929", [aldo], "Deed book 3, page 40")
  book.bury(grave, aldo, "11 Jan 1947")
  book.bury(grave, rosa, "")
  book.register.graves[grave].request = Request { person: paul, papers: [Paper { person: gina }] }
}

// A childless couple died in the same month, and the right goes to the family of the later one.
pub fn lindqvists(edit book: Book, grave: GraveId) {
  karin = book.person("Karin Lindqvist", "1858", died("6 Apr 1912"))
  bridget = book.person("Bridget Doyle", "1862", died("1909"))
  nils = book.person("Nils Lindqvist", "1886", died("Oct 1918"), mother: karin)
  nora = book.spouse(nils, "Nora Lindqvist", "1890", died("Oct 1918"))
  book.register.people[nora].mother = bridget
  sven = book.person("Sven Lindqvist", "1896", died("1971"), mother: karin)
  frank = book.person("Frank Doyle", "1899", died("1980"), mother: bridget)
  book.person("Ingrid Holm", "1938", :living, father: sven)
  book.person("Maeve Doyle", "1942", :living, father: frank)
  book.deed(grave, "8 Apr 1912", [nils], "Deed book 2, page 7")
  book.bury(grave, karin, "9 Apr 1912")
  book.bury(grave, nils, "2 Nov 1918")
  book.bury(grave, nora, "2 Nov 1918")
}

// The same right was sold twice, and the second buyer passed on what he never had.
pub fn hales(edit book: Book, grave: GraveId) {
  victor = book.person("Victor Hale", "1902", died("1977"))
  miriam = book.person("Miriam Adler", "1920", died("15 Jul 2008"))
  book.person("Daniel Adler", "1952", :living, mother: miriam)
  roy = book.person("Roy Tanner", "1925", died("2001"))
  gail = book.person("Gail Tanner", "1956", :living, father: roy)
  book.deed(grave, "20 Jan 1941", [victor], "Deed book 5, page 19")
  book.transfer(grave, "6 Mar 1958", victor, [miriam], "Assignment 1958/4")
  book.transfer(grave, "11 Nov 1966", victor, [roy], "Bill of sale")
  book.transfer(grave, "1995", roy, [gail], "Letter on file")
  book.bury(grave, miriam, "17 Jul 2008")
}

// An heir emigrated, and nobody knows whether he's alive.
pub fn sobols(edit book: Book, grave: GraveId) {
  irena = book.person("Irena Sobol", "1908", died("23 Feb 1985"))
  book.person("Halina Reyes", "1939", :living, mother: irena)
  marek = book.person("Marek Sobol", "1935", last_seen("1992"), mother: irena)
  book.person("Tessa Sobol", "1968", :living, father: marek)
  book.deed(grave, "30 Jun 1952", [irena], "Deed book 6, page 88")
  book.bury(grave, irena, "27 Feb 1985")
}

// The deed is lost.
pub fn dunmores(edit book: Book, grave: GraveId) {
  silas = book.person("Silas Dunmore", "1871", died("1933"))
  book.bury(grave, silas, "1933")
}

// Nobody has looked for the holder's family yet.
pub fn vosses(edit book: Book, grave: GraveId) {
  emil = book.person("Emil Voss", "1899", died("5 Dec 1962"))
  book.deed(grave, "1948", [emil], "Deed book 5, page 203")
  book.bury(grave, emil, "10 Dec 1962")
}

// The line has died out.
pub fn penhales(edit book: Book, grave: GraveId) {
  agnes = book.person("Agnes Penhale", "1868", died("14 Jan 1955"))
  book.register.people[agnes].has_no_other_kin = true
  book.deed(grave, "2 Jul 1924", [agnes], "Deed book 2, page 171")
  book.bury(grave, agnes, "18 Jan 1955")
}
