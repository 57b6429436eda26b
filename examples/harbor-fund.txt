LIMITED PARTNERSHIP AGREEMENT

This agreement governs Harbor Growth Fund, L.P. (the “Fund”), and is made between Harbor GP LLC (the “General Partner”) and the investors listed in Schedule 1 (each a “Limited Partner”).

1. Definitions

1.1 In this agreement:

“Business Day” means a day, other than a Saturday or a Sunday, on which banks are open in New York.

“Commitment” of a Limited Partner means the amount that it has agreed to pay to the Fund.

“Event of Default” means:
(a) a failure to pay any part of a Commitment within ten Business Days after it is due; or
(b) the insolvency of a Limited Partner.

“Fund” has the meaning given in the preamble.

“Liabilities” means the debts of the Fund, including any accrued Management Fee.

“Management Fee” means 1.5% a year of the Net Asset Value.

“Net Asset Value” means the Asset Value less the Liabilities, on the latest Valuation Date.

“Asset Value” means the fair value of all that the Fund owns.

“Side Letter” means a separate agreement with a Limited Partner.

“Valuation Date” means the last Business Day of each quarter.

2. Contributions

2.1 Calls. The General Partner may call Commitments on five Business Days’ notice.

2.2 Default. While any Events of Default continue, the Limited Partner shall pay interest at the Default Rate.

3. Fees and Reports

3.1 The Fund shall pay the Management Fee to the General Partner on each Valuation Date.

3.2 The General Partner shall report the Net Asset Value within the Notice Period.

4. Withdrawals

4.1 For purposes of this Section, “Business Day” means a day on which banks are open in both London and New York, and “Notice Period” means thirty Business Days.

4.2 A Limited Partner may withdraw on the first Business Day after the Notice Period ends.

SCHEDULE 1
Limited Partners

None has been admitted yet.
