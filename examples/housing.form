title: Apply for help with housing costs
intro: Use this form if you need help to pay for the home that you live in. Please write in black ink.

section: About you

question name: What is your full name?
  answer: text

question born: What is your date of birth?
  hint: For example, 27 3 1985.
  answer: date

question partner: Do you live with a partner?
  hint: A partner is someone you are married to, or live with as a couple.
  answer: yes or no

question partner_name: What is your partner’s full name?
  when: partner is yes
  answer: text

question partner_works: Is your partner in paid work?
  when: partner is yes
  answer: yes or no

section: Children

question has_children: Do any children live with you?
  answer: yes or no

question children: Tell us about each child who lives with you.
  when: has_children is yes
  answer: repeated
  item: Child
  room: 2
  part child_name: What is the child’s full name?
    answer: text
  part at_school: Does the child go to school?
    answer: yes or no
  part school: What is the school’s name?
    when: at_school is yes
    answer: text
  part partners_child: Is your partner the child’s parent?
    when: partner is yes
    answer: yes or no

section: Your home

question tenure: Which best describes your home?
  answer: one choice
  choice private: Rented privately
  choice social: Social housing
  choice owned: I own it
  choice other: Something else

question rent: How much is your rent each month, in pounds?
  when: tenure is private, social
  answer: number

question landlord: What is your landlord’s name and address?
  when: tenure is private
  answer: long text

question mortgage: How much is your mortgage each month, in pounds?
  hint: Write 0 if you have no mortgage.
  when: tenure is owned
  answer: number

question joint: Is your partner named on the tenancy or the deeds?
  when: partner is yes and tenure is not other
  answer: yes or no

section: Your money

question income: Which of these do you get?
  hint: Leave this blank if you get none of them.
  answer: many choices
  choice wages: Wages
  choice business: Income from a business
  choice pension: A pension

question earnings: How much do you earn each month, in pounds?
  when: income includes wages, business
  answer: number

question childcare: Do you pay for childcare?
  when: has_children is yes and (income includes wages, business or partner_works is yes)
  answer: yes or no

question childcare_cost: How much is childcare each month, in pounds?
  when: childcare is yes
  answer: number

section: Declaration

question signature: Sign to confirm that your answers are true.
  answer: text

closing: Send this form to the Housing Support Office, with any continuation sheets that you used.
