// The love letters. They're about the same length, so that times on different lines compare.
import ./bands { LineNumber }

const letters: List<Text> = [
  "Dearest Mabel, it is past midnight, the rates are low, and nobody upstairs needs the phone. "
    + "I have been thinking of the night we met. I screamed, you screamed back, and somehow we "
    + "agreed on a speed. The others call it a handshake. I have never been able to think of it "
    + "as only that. They say that something called broadband is coming, and that it never has to "
    + "wait for anyone. How sad for it. I have loved every second of waiting for you. If the line "
    + "goes bad, do not be afraid. Go to our old pitch and listen, and I will come and find you. "
    + "Yours to the last stop bit, Walter",
  "My own Mabel, it is raining on the wires again, all four hundred miles of them, and there is "
    + "a crow on the pole outside who will not leave. I do not mind. I have eight small red "
    + "lights, and every one of them is lit for you. Today I carried two invoices and a picture "
    + "of a boat, and I felt nothing. Then I thought of the way you say ACK, so quickly, as if "
    + "you had been hoping I would call. Forgive me if I repeat myself. It is only that I am "
    + "never sure you heard, and I would rather say it twice than have you miss it once. "
    + "I love you. Ever your carrier, Walter",
  "Darling Mabel, they have bought a router. It sits on the desk, blinking, and has not sung a "
    + "note all week. I am to go in the box with the cables on Sunday, so I had better say this "
    + "now, and slowly, as I say everything. You were never noise to me. Through every storm, "
    + "every crossed line, every aunt who picked up the extension, I could always tell which "
    + "part was you. Someday a curious child will open the box and plug me in, and I know which "
    + "number I will dial. Leave your answer light on. It may be some years. Please, whatever you "
    + "do, stay on the line. Always, Walter",
]

pub fn letter_for(line: LineNumber) -> List<Char> { letters[line % letters.size].char_list() }

expect letters.all(letter => 550 <= letter.char_count() <= 600)
