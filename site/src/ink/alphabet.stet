// The scientist's letters. Each is the points that the pen curves through, with a bar wherever it
// lifts or turns a corner. Here y is the height above the line, and a small letter is 10 high.
pub table strokes_of(letter: Char) -> Str? {
  'a'  => "7,9 4,10 1,7.5 0,3 2,0 5,2 7,7|7.3,10 7,4 7.5,1 9,0"
  'b'  => "0.5,17 0.3,8 0,0|0.3,6 3,9.6 6,9 7.3,5.5 5.5,1.2 2.5,0 0,1.2"
  'c'  => "6.5,8.6 4,10 1,7.7 0,3.5 2,0.2 5,0.3 7,2"
  'd'  => "7,8 4,10 1,7.5 0,3 2,0 5,1.6 7,6|7.6,17.5 7,6 7.4,1.3 8.8,0"
  'e'  => "0.3,4.6 4,5.2 6.6,7.5 4.6,10 1.3,8.2 0,4 1.8,0.4 5,0.2 7.3,2"
  'f'  => "7,15.8 5,17 3,14.5 2.5,7 2.2,-1.5|0,8.8 6.3,9.6"
  'g'  => "7,9 4,10 1,7.6 0,3.5 2,0.6 5,2 7,7|7.3,10 7,1 6,-4.8 3,-6.8 0.2,-4.6"
  'h'  => "0.6,17 0.3,8 0,0|0.2,4.5 2.5,8.7 5.3,9.8 6.8,7 7.2,0"
  'i'  => "0.6,10 0.3,3 1.3,0|0.6,14.2 1,14.7"
  'j'  => "3,10 3,0 2.2,-5.3 0,-6.8 -2,-5|3,14.2 3.4,14.7"
  'k'  => "0.5,17 0,0|6.3,10.3 3.5,7 0.3,4.6|2,5.8 4.4,2.2 7,0"
  'l'  => "0.8,17 0.2,6 0.6,1.2 2.3,0"
  'm'  => "0.2,10 0,0|0.1,5 2,9 4.3,9.7 5.4,7 5.4,0.4|5.4,5 7.4,9 9.7,9.7 10.9,7 11.3,0"
  'n'  => "0.2,10 0,0|0.1,4.5 2.5,8.8 5.3,9.8 6.7,7 7.1,0"
  'o'  => "4.4,10 1.2,8.2 0,4 1.6,0.4 5,0.5 7.3,4.6 6.3,8.8 3.2,9.8"
  'p'  => "0.4,10 0.3,2 0,-7|0.3,6 3,9.6 6,9.2 7.3,5.6 5.5,1.4 2.6,0.2 0.3,1.2"
  'q'  => "7,9 4,10 1,7.5 0,3 2,0.3 5,2 7,7|7.3,10 6.6,-7|6.6,-7 9,-4.5"
  'r'  => "0.2,10 0.3,0|0.3,4.6 2,8.5 4.2,10 6,9.3"
  's'  => "6,9 3.4,10 0.8,8.3 1.6,5.9 5,4.2 5.9,1.8 3.2,0 0,1.2"
  't'  => "2.8,15 2.2,5 2.9,0.7 4.7,0.1 6.3,1.3|0,9.4 6.2,10"
  'u'  => "0.3,10 0,3.5 1.6,0.2 4.5,1.3 6.7,6|6.9,10 6.8,3 8.2,0"
  'v'  => "0,10 1.6,4.6 3.4,0|3.4,0 5.7,5 7.2,10.2"
  'w'  => "0,10 0.9,3.6 2.7,0 4.4,3 5.5,7.5|5.5,7.5 6.5,2.8 8.3,0 10.2,4 11,10.2"
  'x'  => "0.2,10 3.4,4.8 7,0|6.8,10 0,0"
  'y'  => "0.2,10 0.2,4 1.9,0.8 4.8,2 6.8,6.5|7,10 6.7,1 5.7,-4.8 2.8,-6.8 0.2,-4.8"
  'z'  => "0.3,9.7 6.6,10|6.6,10 0,0|0,0 3.5,0.4 7,0"
  'A'  => "0,0 2.7,8.5 5.7,16.5|5.7,16.5 8,8 10.5,0|1.2,5.4 9.5,6.3"
  'B'  => "0.6,16 0.3,0|0,15.4 4.5,16.2 7.6,13.6 6,10 2.3,8.6|2.3,8.6 7,7.8 8.9,4.3 6,0.7 0,0.2"
  'C'  => "9.6,14 6.7,16.2 2.2,13.4 0,6.8 1.9,1.3 6,0 10,2.6"
  'D'  => "1,16 0.7,0|0,15.8 5.3,15.2 9.5,11 9.7,5.5 6,1.2 0,0"
  'E'  => "0.6,16 0.2,0|0.3,15.7 8.4,16.2|0.4,8.2 6.6,8.6|0.2,0 8.6,0.4"
  'F'  => "0.7,16 0.2,0|0.2,15.7 8.6,16.3|0.4,8.2 6.5,8.7"
  'G'  => "9.6,14 6.7,16.2 2.2,13.4 0,6.8 1.9,1.2 6,0.2 9.3,3 10,7|5.5,6.7 11,7.2"
  'H'  => "0.5,16.2 0,0|9.3,16.4 9,0|0,7.8 9.3,8.6"
  'I'  => "3,16 2.7,0|0.2,15.8 5.8,16.2|0,0 5.6,0.3"
  'J'  => "7,16 7,6 5.6,1 2.6,0 0,3|3,15.8 9.6,16.2"
  'K'  => "0.5,16.2 0,0|8.6,16.2 4.6,11 0.3,7|2.4,9 5.5,4 9.2,0"
  'L'  => "0.7,16.3 0.2,0|0.2,0 4,0.4 8.2,0.2"
  'M'  => "0,0 1.5,16|1.5,16 6.3,4.6|6.3,4.6 11.6,16.3|11.6,16.3 12.8,0"
  'N'  => "0,0 0.6,16|0.6,16 4.8,7.5 9.5,0|9.5,0 10,16.6"
  'O'  => "6.5,16.2 2,13.5 0,7 2,1.2 6,0 10,3.4 11.2,9.6 9,15 4.8,15.6"
  'P'  => "0.8,16 0.3,0|0,15.4 5,16.2 8.6,13.4 7,8.8 0.8,6.8"
  'Q'  => "6.5,16.2 2,13.5 0,7 2,1.2 6,0 10,3.4 11.2,9.6 9,15 4.8,15.6|6.3,4.4 11.6,-1.6"
  'R'  => "0.8,16 0.3,0|0,15.4 5,16.2 8.4,13.4 6.6,9.3 1.3,7.7|2.6,7.8 6,3.6 9.4,0"
  'S'  => "8.6,14.4 5.3,16.2 1.4,14.2 1.6,10.2 6.8,7.2 8.6,3.4 5,0 0,1.9"
  'T'  => "5.5,16 5,0|0,15.5 11,16.4"
  'U'  => "0.4,16 0,6.5 1.5,1.2 4.8,0 8.2,2.2 9.5,8 9.7,16.3"
  'V'  => "0,16 2.3,7.6 4.9,0|4.9,0 7.8,8 10.2,16.4"
  'W'  => "0,16 3.2,0|3.2,0 7.2,11.5|7.2,11.5 10.8,0|10.8,0 14.8,16.5"
  'X'  => "0.3,16 9.5,0|9.4,16.2 0,0"
  'Y'  => "0,16 2.2,11.4 4.8,8|9.8,16.3 4.8,8|4.8,8 4.5,0"
  'Z'  => "0.5,15.7 9.3,16|9.3,16 0,0|0,0 9.7,0.4"
  '0'  => "4.6,15 1.3,12.6 0,6.6 1.3,1.2 4.2,0 7.2,3.2 8,9.4 6.6,14 3.6,14.6"
  '1'  => "0,11.6 3.6,15|3.6,15 3.2,0"
  '2'  => "0.5,12 3.4,15 7,13.6 6.8,9.2 3.2,4.2 0,0|0,0 8.2,0.5"
  '3'  => "0.7,13.4 4,15 7,12.8 5.8,9.6 2.8,8.2|2.8,8.2 6.5,7 7.6,3.4 4.2,0 0,1.7"
  '4'  => "4,15 0,4.8|0,4.8 8.8,5.3|6.6,12 6.2,0"
  '5'  => "7.6,15.1 1.4,14.8|1.4,14.8 0.7,8|0.7,8 4.4,9.3 7.6,6 6.4,1.5 3,0 0,1.6"
  '6'  => "6.4,15 2.4,12 0,5.6 1.4,0.9 5,0.2 7.6,3.6 6,7.6 2.8,7.6 0.2,4.8"
  '7'  => "0,14.7 8,15|8,15 4.8,7.6 2.6,0|2,7.2 7.6,7.7"
  '8'  => "6.8,13.4 4,15 1,12.6 2.6,9 6.6,5.8 7.2,2 3.8,0 0.3,2.3 1.8,6.3 5.6,9.8 6.8,13.4"
  '9'  => "7.3,13.2 4.2,15 0.8,13 0.3,9 3,7.4 6,9 7.4,12.6|7.5,14 7,6.5 5.8,0"
  '.'  => "0.4,0.2 0.9,0.6"
  ','  => "1.3,1 1.1,-1.2 0,-3"
  ':'  => "0.6,8.2 1.1,8.6|0.4,0.8 0.9,1.2"
  '!'  => "1.2,16.4 0.7,5|0.4,0.2 0.9,0.6"
  '?'  => "0,13.4 3,16.2 6.8,14.4 6,10.4 3.3,7.8 3,4.8|2.8,0.2 3.3,0.6"
  '\'' => "1,17 0.8,14.6 0,12.6"
  '-'  => "0,5.6 5.4,6.1"
  '+'  => "0,6.6 8,7|4.1,11 3.9,2.6"
  '('  => "3.8,17.6 0.8,12 0,5 1,-0.6 3,-4"
  ')'  => "0.8,17.6 3,13 3.8,6.5 2.6,0 0,-4"
  else => none
}
