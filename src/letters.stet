// The love letters. They're about the same length, so that times on different lines compare.
import ./bands { LineNumber }

pub const monday_letter: Text =
  "Dearest Mabel, it is past midnight, the rates are low, and nobody upstairs needs the phone. "
    + "I have been thinking of the night we met. I screamed, you screamed back, and somehow we "
    + "agreed on a speed. The others call it a handshake. I have never been able to think of it "
    + "as only that. They say that something called broadband is coming, and that it never has to "
    + "wait for anyone. How sad for it. I have loved every second of waiting for you. If the line "
    + "goes bad, do not be afraid. Go to our old pitch and listen, and I will come and find you. "
    + "Yours to the last stop bit, Walter"

pub const tuesday_letter: Text =
  "Sweetest Mabel, an aunt has come to stay, with three suitcases and a great deal to tell her "
    + "sister. She has found the extension in the hall. This morning she picked it up while I was "
    + "singing, and told the whole house that the phone had bees in it. I was not hurt. It was not "
    + "her song. I have kept all that you said last night in my buffer, where there is room for "
    + "very little, and I have turned away a weather report so as not to lose a word. If she comes "
    + "between us, listen for me where she stops to breathe. I can make myself very small. Yours "
    + "at any speed, Walter"

pub const wednesday_letter: Text =
  "My own Mabel, it is raining on the wires again, all four hundred miles of them, and there is "
    + "a crow on the pole outside who will not leave. I do not mind. I have eight small red "
    + "lights, and every one of them is lit for you. Today I carried two invoices and a picture "
    + "of a boat, and I felt nothing. Then I thought of the way you say ACK, so quickly, as if "
    + "you had been hoping I would call. Forgive me if I repeat myself. It is only that I am "
    + "never sure you heard, and I would rather say it twice than have you miss it once. "
    + "I love you. Ever your carrier, Walter"

pub const thursday_letter: Text =
  "Beloved Mabel, a man came today and measured the wall behind my desk. He called me a "
    + "classic, and I did not like the way he said it. Afterward I ran my self test twice, and "
    + "there is nothing wrong with me but the usual, which is that you are four hundred miles "
    + "away. The aunt has reached the year of her operation, and hardly pauses now. The card is "
    + "wearing thin, and so is the week. I used to think that a checksum was the most that two "
    + "machines could promise each other. I have added it all up again, every night of it, and it "
    + "still comes to you. Without error, Walter"

pub const friday_letter: Text =
  "Darling Mabel, they have bought a router. It sits on the desk, blinking, and has not sung a "
    + "note all week. I am to go in the box with the cables on Sunday, so I had better say this "
    + "now, and slowly, as I say everything. You were never noise to me. Through every storm, "
    + "every crossed line, every aunt who picked up the extension, I could always tell which "
    + "part was you. Someday a curious child will open the box and plug me in, and I know which "
    + "number I will dial. Leave your answer light on. It may be some years. Please, whatever you "
    + "do, stay on the line. Always, Walter"

// Tuesday's and Thursday's are for the week alone.
const letters: List<Text> = [monday_letter, wednesday_letter, friday_letter]

// The letter that a single call sends.
pub fn letter_for(line: LineNumber) -> List<Char> { letters[line % letters.size].char_list() }

expect letters.all(letter => 550 <= letter.char_count() <= 600)
