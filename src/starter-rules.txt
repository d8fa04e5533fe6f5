# The firm's rules. These are only a sample, for individual US returns, so edit them to suit.
# They apply to every year in the log.

# Signs the requests.
firm Your accountants

# paper KIND CADENCE TITLE
#   yearly       one for each year, until its account closes
#   day-for-day  the same, but its periods have to cover every day that the account was open
#   once         doesn't carry over to later years
paper W-2                 yearly       Form W-2 (wages)
paper 1099-INT            yearly       Form 1099-INT (interest)
paper 1099-DIV            yearly       Form 1099-DIV (dividends)
paper 1099-B              yearly       Form 1099-B (sales of investments)
paper 1099-R              yearly       Form 1099-R (retirement income)
paper K-1                 yearly       Schedule K-1
paper 1098                yearly       Form 1098 (mortgage interest)
paper property-tax        yearly       Property tax bill
paper insurance           yearly       Insurance bill
paper bank-statement      day-for-day  Bank statements
paper rent-statement      day-for-day  Rent statements
paper purchase-statement  once         Closing statement for the purchase
paper refinance-statement once         Closing statement for the new loan
paper sale-statement      once         Closing statement for the sale
paper 1099-S              once         Form 1099-S (proceeds of the sale)

# event NAME EFFECT KIND...
# An event opens, closes or keeps its account, and calls for these kinds of paper.
event new-job         opens   W-2
event left-job        closes  W-2
event opened-bank     opens   bank-statement
event closed-account  closes
event bought-home     opens   purchase-statement property-tax
event bought-rental   opens   purchase-statement rent-statement
event refinanced      keeps   refinance-statement 1098
event sold-home       closes  sale-statement
event sold-rental     closes  sale-statement rent-statement

# rule KIND implies KIND...
# Wherever the first is expected, the others are too, for the same account and year.
rule 1098            implies  property-tax
rule rent-statement  implies  property-tax insurance
rule sale-statement  implies  1099-S
