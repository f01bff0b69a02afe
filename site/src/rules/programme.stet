// The seven recitals that you remember, out of all the years that you went.
import ./music { Piece }
import ./pieces
import ./unwrapping { Wrapper }

const birth_year = 1961

pub type Paper = waxed | cellophane | foil | lacquered | striped | tartan

pub data Recital {
  key age: Int,
  title: Text,
  composer: Text,
  piece: Piece,
  toffee: Text,
  paper: Paper,
  wrapper: Wrapper,
  story: Text,
  advice: Text?,
  // What's said on the way home, if all went well.
  parting: Text,
  is_alone: Bool = false,
  is_toffee_brought: Bool = false,
}

pub fn Recital.year(self) -> Int { birth_year + @age }

pub fn Recital.with_toffee_of(self, other: Recital) -> Recital {
  claim if other.age == @age { result == self }
  claim if other.age != @age {
    result.toffee == other.toffee
      and result.paper == other.paper
      and result.wrapper == other.wrapper
      and result.advice is none
      and result.is_toffee_brought
  }

  // The music, the story and the company are always the year's own.
  claim result.age == @age and result.title == @title and result.composer == @composer
  claim result.piece == @piece and result.story == @story and result.is_alone == @is_alone

  if other.age == @age { return self }
  Recital {
    ..self,
    toffee: other.toffee,
    paper: other.paper,
    wrapper: other.wrapper,
    advice: none,
    parting: if @is_alone {
      "You have all of it. She would have said that it made a change."
    } else {
      "“Well, that makes a change,” she says. “And I never heard a thing but the tune.”"
    },
    is_toffee_brought: true,
  }
}

pub const recitals: List<Recital> = [
  Recital {
    age: 7,
    title: "Largo",
    composer: "Dvořák",
    piece: pieces.largo,
    toffee: "Butter toffee in waxed paper",
    paper: :waxed,
    wrapper: Wrapper { steps: [:twist, :twist, :peel(4500), :twist] },
    story: "Your feet don’t reach the floor. As the violinist lifts her bow, Gran presses a "
      + "toffee into your hand. “You do it,” she whispers. “I’ve got my gloves on.”",
    advice: "She misses any note that you cover. The tune comes round twice, so spend different "
      + "notes each time. A heart marks her last chance to hear one.",
    parting: "“Not a sound,” she says, with her cheek full. “You can come again next year.”",
  },
  Recital {
    age: 11,
    title: "Lullaby",
    composer: "Brahms",
    piece: pieces.lullaby,
    toffee: "Rum toffee in cellophane",
    paper: :cellophane,
    wrapper: Wrapper { steps: [:twist, :twist, :twist, :peel(3000), :twist, :twist, :twist] },
    story: "The corner shop has gone over to cellophane. Gran has written to them about it, and "
      + "has bought half a pound.",
    advice: "The same strokes will tempt you twice. Let the hearts go by, and others will come.",
    parting: "“I used to sing you that,” she says. “You never took the slightest notice.”",
  },
  Recital {
    age: 16,
    title: "Greensleeves",
    composer: "English air",
    piece: pieces.greensleeves,
    toffee: "Toffee penny in gold foil",
    paper: :foil,
    wrapper: Wrapper { steps: [:peel(4000), :twist, :peel(7000)] },
    story: "You have told your friends that you are at the dentist. Gran says that, given the "
      + "toffee, it’s only a matter of time.",
    advice: "Foil is nearly all peeling. Let go before a heart, and carry on after it.",
    parting: "She takes your arm, right outside the bus shelter. You let her.",
  },
  Recital {
    age: 24,
    title: "Canon",
    composer: "Pachelbel",
    piece: pieces.canon,
    toffee: "Salt caramel in stiff lacquer",
    paper: :lacquered,
    wrapper: Wrapper { steps: [:twist, :twist, :peel(5500), :twist, :twist], is_stiff: true },
    story: "You have come up on the train with a box from a smart shop in the city. She reads the "
      + "price on the bottom, and says nothing, loudly.",
    advice: "A stiff wrapper creaks one beat after you let go. The creak needs cover too, and it "
      + "costs a note.",
    parting: "“Salt,” she says. “In a toffee.” She asks if there are any more.",
  },
  Recital {
    age: 35,
    title: "All Through the Night",
    composer: "Welsh air",
    piece: pieces.all_through_the_night,
    toffee: "Mint toffee in striped paper",
    paper: :striped,
    wrapper: Wrapper { steps: [:twist, :twist, :peel(7500), :twist, :twist, :twist] },
    story: "She has a stick now, which she uses mainly for pointing. This tune was your "
      + "grandfather’s. “Wait for the high part,” she says.",
    advice: "The high part is the loudest, and it comes only once. Keep your hands still.",
    parting: "“He never could reach that note,” she says. “It didn’t stop him.”",
  },
  Recital {
    age: 44,
    title: "Auld Lang Syne",
    composer: "Scots air",
    piece: pieces.auld_lang_syne,
    toffee: "Treacle toffee in stiff tartan",
    paper: :tartan,
    wrapper: Wrapper {
      steps: [:twist, :twist, :peel(2800), :twist, :peel(1000), :twist],
      is_stiff: true,
    },
    story: "It takes twenty minutes to get her up the path. She isn’t supposed to have toffee "
      + "any more. You have brought her one.",
    advice: "You can keep hold after a twist. Let go when the creak’s ring is on a pane that "
      + "she can spare.",
    parting: "“I always could do them myself, you know,” she says. “Gloves and all.”",
  },
  Recital {
    age: 45,
    title: "Largo",
    composer: "Dvořák",
    piece: pieces.last_largo,
    toffee: "Butter toffee, its paper stiff with age",
    paper: :waxed,
    wrapper: Wrapper { steps: [:twist, :twist, :peel(4500), :twist], is_stiff: true },
    story: "You sit in the usual pew, and leave room. There was one left at the bottom of her "
      + "handbag.",
    advice: "Nobody else is going to remember this one for you.",
    parting: "You have all of it. You find that you take a breath just where she did.",
    is_alone: true,
  },
]
