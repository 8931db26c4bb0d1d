title: Parking permit
intro: Please write in black ink.

section: Your cars

question drives: Do you have a car?
  answer: yes or no

question cars: Tell us about each car.
  when: drives is yes
  answer: repeated
  item: Car
  room: 2
  part fuel: What does it run on?
    answer: one choice
    choice petrol: Petrol or diesel
    choice electric: Electricity
  part engine: What size is its engine?
    hint: In cubic centimetres.
    when: fuel is petrol
    answer: number

section: About you

question address: What is your address?
  answer: long text

question garage: Does your home have a garage?
  when: drives is yes
  answer: yes or no

closing: Send this form to the Parking Office.
