// The words that the made-up people and ships are named from.

pub const given_names = list_of("""
    Adrian, Alvin, Analyn, Arnel, Benjie, Carlo, Cesar, Charmaine, Danilo, Dennis, Edgar, Efren,
    Elmer, Ernesto, Ferdinand, Gemma, Gilbert, Glenn, Jasmine, Jayson, Jerome, Joel, Jomar, Jonas,
    Karen, Leandro, Lorna, Manuel, Maricel, Marlon, Nestor, Noel, Orlando, Paolo, Ramil, Renato,
    Reynaldo, Rodel, Rogelio, Romeo, Rowena, Ruel, Teodoro, Vicente, Virgilio, Warren, Wilfredo
    """)

pub const surnames = list_of("""
    Abad, Agbayani, Alcantara, Aquino, Bacani, Balagtas, Bautista, Cabrera, Castañeda, Dalisay,
    De Guzman, Dela Cruz, Dimaano, Dizon, Escueta, Espiritu, Fajardo, Galang, Gatchalian, Hilario,
    Ilagan, Jalandoni, Javier, Lacson, Legaspi, Macaraeg, Magbanua, Magsino, Manalo, Mendoza,
    Montaño, Natividad, Ocampo, Padilla, Panganiban, Peñaflor, Quiambao, Ramos, Reyes, Robles,
    Salonga, Samonte, Santos, Sarmiento, Soriano, Tagle, Tolentino, Tupas, Umali, Valdez,
    Velasco, Villanueva, Yap
    """)

pub const hometowns = list_of("""
    Bacolod, Batangas, Butuan, Cagayan de Oro, Cavite, Cebu, Dagupan, Davao, Dumaguete, Iloilo,
    Legazpi, Lucena, Manila, Olongapo, Quezon City, Roxas, Tacloban, Tagbilaran, Zamboanga
    """)

// Each vessel type has two of these, so that a ship's name always goes with the same type.
pub const ship_lines = list_of(
  "Amihan, Boreal, Coral, Halcyon, Kestrel, Marlin, Monsoon, Orion, Petrel, Sable, Tern, Zephyr"
)

pub const ship_words =
  list_of("Bay, Crest, Dawn, Grace, Meridian, Passage, Pearl, Spirit, Strait, Trader")

fn list_of(text: Str) -> List<Text> { text.split(',').list().map(word => Text(word.trim())) }
