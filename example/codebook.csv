field,section,allowed,refused,skip,question
form,form,1000..9999,,,Form number
village,form,text,,,Village
source,form,piped|well|river|rain,,,Main source of drinking water
minutes,form,0..240,999,,Minutes to fetch water and return
treats,form,0|1,9,0|refused -> toilet,Do you treat the water?
method,form,1..5,9,,How?
toilet,form,0..6,9,0 -> end,Kind of toilet (0 for none)
sharing,form,0..20|blank,99,,Other households that share it
name,household,text,,,First name
sex,household,F|M,,,Sex
age,household,0..110,999,,Age in years
sick,household,0|1,9,0|refused -> end,Diarrhea in the last two weeks?
days,household,1..14,99,,For how many days?
